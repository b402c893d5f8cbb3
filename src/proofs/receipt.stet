// Lemmas about what a row prints.
part of receipt

proof fn amounts_are_read(lines: [Line], cells: [Cell], sample: Sample, room: Room) {
  require reading_of(lines) == wording_of(cells, sample, room)

  claim shows_every_amount(lines, cells, sample)

  prove every cell in cells {
    if cell.field is some(field) and field.value_in(sample) is :amount(amount) {
      cell_wording(cell, sample, room).has(money.spelled(amount))
        and wording_of(cells, sample, room).has(money.spelled(amount))
    }
  }
}
