// The stops of a load of `full` grams that comes down by these levels.
pub fn stops_at(full: Int, levels: [Gross], is_held: Bool) -> List<Stop> {
  levels.map(weight => {
    Stop { weight, is_held, off: [Off { settled: full - weight, held: full - weight }] }
  })
}
