test parse {
  "70250"                   => :reading(70_250)
  " +0070250 "              => :reading(70_250)
  "-40"                     => :reading(-40)
  "2000000"                 => :reading(2_000_000)
  "2000001"                 => :out_of_range
  "-2000001"                => :out_of_range
  "99999999999999999999999" => :out_of_range
  ""                        => none
  "-"                       => none
  "-+4"                     => none
  "70.25"                   => none
  "70 250"                  => none
}
