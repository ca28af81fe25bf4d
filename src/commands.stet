// The buyer's commands for a lot, which correct its lines, end it or cancel it.
part of desk

pub fn Desk.obey(edit self, command: Command) -> List<Reply> {
  claim (result is [:error(:no_lot)]) == not (old self).is_lot()
  claim if (old self).is_lot() and command is :malformed { result is [:error(:bad_edit)] }
  claim if result is [:error(_)] { identical(self, old self) }

  // A correction that's allowed changes just its line, and is followed by the exact subtotal.
  claim if (old self).lot_mark() is some(marked) and command is :correct(number, correction) {
    if (old @lot).allows(number, correction) {
      identical(self, Desk { ..old self, lot: @lot })
        and lot.is_corrected(old @lot, @lot, number, correction)
        and result is [reply, total]
        and is_subtotal(total, @lot, marked)
        and if correction is :reject {
          reply == :rejected(number, @lot.lines[number - 1].gross)
        } else {
          reply is :lines(first, rows)
            and first == number
            and lot.are_shown(rows, [@lot.lines[number - 1]], marked.bag)
        }
    } else {
      result is [:error(:bad_edit)]
    }
  }

  // A lot ends just when none of its loads is on, and leaves no mark.
  claim if (old self).is_lot() and command is :end | :cancel {
    if @platform is :loaded(_) {
      result is [:error(:busy)]
    } else {
      @mark is none and @lot.lines.is_empty()
    }
  }

  // END lists just the lines that aren't rejected, and their total.
  claim if (old self).lot_mark() is some(marked)
      and command is :end
      and @platform is not :loaded(_) {
    result is [:receipt(name, paid)]
      and name == marked.name
      and lot.are_shown(
        paid.rows,
        (old @lot).lines.filter(line => not line.is_rejected),
        marked.bag,
      )
      and paid.net == (old @lot).net(marked.bag)
  }

  mark = @lot_mark() else return [:error(:no_lot)]
  match command {
    :malformed => [:error(:bad_edit)]
    :correct(number, correction) => {
      line = @lot.correct(number, correction) else return [:error(:bad_edit)]
      reply: Reply = if line.is_rejected {
        :rejected(number, line.gross)
      } else {
        :lines(number, [line.row(mark.bag)])
      }

      [reply, subtotal(@lot, mark)]
    }
    :end | :cancel if @platform is :loaded(_) => [:error(:busy)]
    :end => [:receipt(mark.name, @take_lot().receipt(mark.bag))]
    :cancel => {
      _ = @take_lot()
      [:canceled(mark.name)]
    }
  }
}

// Takes the lot off the desk, and leaves no mark.
fn Desk.take_lot(edit self) -> Lot {
  proved require @platform is not :loaded(_)

  @mark = none
  replace(edit @lot, Lot.new())
}

fn subtotal(so_far: Lot, mark: Mark) -> Reply {
  claim is_subtotal(result, so_far, mark)

  paid = so_far.receipt(mark.bag)
  :subtotal(mark.name, paid.sacks(), paid.net)
}
