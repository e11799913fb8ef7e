// Writes rows as CSV, with a proof that they read back as they were given.
import csv

pub type Output {
  writer: csv.Writer = csv.Writer.for_programs(',', line_ending: :lf),
  pub readonly rows: ProofOnly<List<List<Text>>> = proof_only([]),
}
  claim not @writer.escapes_formulas() and @writer.separator_byte() == ','
  claim csv.is_written_table(@writer.pending_text(), @rows, ',', false)
  claim csv.has_valid_row_sizes(@rows)

pub spec fn as_bytes(cells: [Text]) -> List<List<u8>> { cells.map(cell => cell.bytes) }

pub fn Output.new() -> Output {
  claim result.rows.is_empty()

  Output {}
}

pub fn Output.add(edit self, cells: [Text]) {
  proved require cells.size > 0
  claim @rows == old @rows + [cells]

  spec before = @writer.pending_text()
  spec earlier = @rows
  @writer.write_row(cells)
  @rows = proof_only(@rows + [cells])
  proof csv.written_table_grows(@writer.pending_text(), before, @rows, earlier.size, @writer)
}

pub fn Output.into_text(take self) -> Text {
  claim csv.table_of(result, ',') == (old self).rows.map(cells => as_bytes(cells))

  proof csv.written_table_reads_back(@writer.pending_text(), @rows, ',', false)
  Output { writer, .. } = take self
  var finished = writer
  finished.take_text()
}
