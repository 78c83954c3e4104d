// The reports, as text with no final newline.
import unicode
import ./actions { Port, label_count, page_size, top_size }
import ./benchmark { Measurement, stream_size }
import ./label_map { LabelMap }
import ./page_table { PageTable, page_bytes, top_bytes }
import ./table_file

// What a table would take if it had an action for each label, and shared nothing.
const flat_bytes = label_count / page_size * page_bytes

pub fn size_text(map: LabelMap, compiled: PageTable) -> Text {
  sharing = compiled.sharing()
  stored_bytes = sharing.stored_pages * page_bytes
  total_bytes = top_bytes + stored_bytes

  rules = map.rule_count.with_noun("rule")
  labels = map.mapped_count.with_noun("label")
  stored = sharing.stored_pages.with_commas()
  shared = sharing.shared_pages.with_commas()
  of_flat = percent(total_bytes, flat_bytes)
  """
    map           {rules} for {labels}
    top array     {top_size.with_commas()} entries, {top_bytes.with_commas()} bytes
    stored pages  {stored}, of {page_size} actions each, {stored_bytes.with_commas()} bytes
    shared pages  {shared}, used by {sharing.entries_that_share.with_commas()} top entries
    table size    {total_bytes.with_commas()} bytes, {of_flat} of a flat table
    """
}

pub fn reroute_text(count: Int, from: Port, to: Port) -> Text {
  "rerouted      {count.with_noun("label")} from port {from} to port {to}"
}

pub fn file_text(file: [u8]) -> Text {
  "table file    {file.size.with_commas()} bytes, checksum {table_file.checksum(file).hex(8)}"
}

pub fn speed_text(measurements: [Measurement]) -> Text {
  var rows: List<List<Text>> = [["stream", "mapped", "table", "binary search", "speedup"]]
  for measured in measurements {
    rows.push([
      measured.pattern.title,
      percent(measured.mapped_count, stream_size),
      "{measured.table_ns.to_fixed(2)} ns",
      "{measured.search_ns.to_fixed(2)} ns",
      speedup(measured),
    ])
  }

  columns = unicode.format_table(rows, [:left, :right, :right, :right, :right])
  "Median time per lookup, over {stream_size.with_commas()} labels:\n{columns.trim_end()}"
}

fn speedup(measured: Measurement) -> Text {
  if not measured.is_difference_clear { return "unclear" }
  "{(measured.search_ns / measured.table_ns).to_fixed(1)}x"
}

fn percent(part: Int, whole: Int) -> Text { "{(100.0 * F64(part) / F64(whole)).to_fixed(1)}%" }
