// A plain model of the whole command, from the text that people type to the text that's printed.
// It calls none of the program's code.

// Both tables are in order of name. Each row has three ways to type the same one.
pub table Tool | spellings: [Str; 3] {
  forceps      | ["1 x 2 forceps", "1 X 2 Forceps", " 1  x 2\tforceps"]
  gauze        | ["4x4 gauze", "4X4 GAUZE", "4x4\u{a0}gauze "]
  mayo         | [`Mayo, 6"`, `mayo, 6"`, `MAYO,   6"`]
  pean         | ["P\u{e9}an", "P\u{c9}AN", "pe\u{301}an"]
}

// These are in the opposite order to the main names.
table other_name(tool: Tool) -> Str {
  :forceps => "Toothed forceps"
  :gauze   => "Swab"
  :mayo    => "SU2702"
  :pean    => "2 x 2 clamp"
}

pub table Kit | spellings: [Str; 3] {
  biopsy      | ["biopsy", "Biopsy", " BIOPSY"]
  minor       | ["Minor, basic", "minor,  Basic", "MINOR, BASIC "]
  suture      | ["Suture", "suture", "SUTURE"]
  ear         | ["\u{d6}ra", "\u{f6}ra", "O\u{308}RA"]
}

pub type Way = Int where 0 <= it <= 2
pub type Count = Int where 1 <= it <= 3
pub type Few = Int where 1 <= it <= 5  // This goes one past the number of kits.

// `is_other` asks for the tool's other name, if the names file has it. The report never looks at
// it.
pub data Row { kit: Kit, kit_way: Way, tool: Tool, tool_way: Way, is_other: Bool, count: Count }
pub data Line { tool: Tool, tool_way: Way, is_other: Bool, count: Count, times: Times }
pub data NameRow { tool: Tool, tool_way: Way }

pub table Times   | text: Str {
  left_out_if_one | " x "
  spaced          | "  X "
  joined          | "x "
  symbol          | " × "
}

// Every count and limit is multiplied by this, so that trays are often close at any size.
pub table Scale | factor: Int {
  ones          | 1
  thousands     | 1000
  huge          | 100_000_000
}

pub data Ward { names: List<NameRow>, rows: List<Row>, lines: List<Line>, scale: Scale }
  where names.size <= 5 and 1 <= rows.size <= 14 and 1 <= lines.size <= 6

fn quoted(cell: Str) -> Text { `"` + cell.replace(`"`, `""`) + `"` }

pub fn Ward.names_csv(self) -> Text {
  var text = "name,instrument\n"
  for row in @names {
    text.add("{other_name(row.tool)},{quoted(row.tool.spellings[row.tool_way])}\n")
  }

  text
}

fn Ward.has_names_for(self, tool: Tool) -> Bool { @names.any(row => row.tool == tool) }

fn Ward.typed(self, tool: Tool, way: Way, is_other: Bool) -> Str {
  if is_other and @has_names_for(tool) { other_name(tool) } else { tool.spellings[way] }
}

pub fn Ward.csv(self) -> Text {
  var text = "recipe,instrument,quantity\n"
  for row in @rows {
    kit = quoted(row.kit.spellings[row.kit_way])
    tool = quoted(@typed(row.tool, row.tool_way, row.is_other))
    text.add("{kit},{tool},{row.count * @scale.factor}\n")
  }

  text
}

fn Ward.uses(self, tool: Tool) -> Bool { @rows.any(row => row.tool == tool) }

pub fn Ward.bench(self) -> Text {
  var text = ""
  for line in @lines {
    quantity = line.count * @scale.factor

    // Unless it's in one of the files, "1 x 2 forceps" by itself means one "2 forceps".
    can_stand_alone =
      quantity == 1 and (line.tool != :forceps or @uses(:forceps) or @has_names_for(:forceps))
    if not (can_stand_alone and line.times is :left_out_if_one) {
      text.add("{quantity}{line.times.text}")
    }

    text.add(
      @typed(line.tool, line.tool_way, line.is_other) + ["\n", "\r\n", "\n \n"][line.count - 1]
    )
  }

  text
}

fn Ward.on_bench(self, tool: Tool) -> Int {
  @lines.filter(line => line.tool == tool).sum(line => line.count) * @scale.factor
}

// How many more the bench has than the recipe.
fn Ward.spare(self, kit: Kit, tool: Tool) -> Int {
  wanted = @rows.filter(row => row.kit == kit and row.tool == tool).sum(row => row.count)
  @on_bench(tool) - wanted * @scale.factor
}

fn Ward.differences(self, kit: Kit) -> Int { Tool.all.sum(tool => @spare(kit, tool).abs()) }

pub fn Ward.kits(self) -> List<Kit> { Kit.all.filter(kit => @rows.any(row => row.kit == kit)) }

pub fn Ward.close_kits(self, limit: Int) -> List<Kit> {
  @kits().filter(kit => @differences(kit) <= limit).sorted_by(kit => @differences(kit))
}

// Only closer recipes can push one out of the top, so equally close ones are in or out together.
fn Ward.is_in_top(self, kit: Kit, top: Int?) -> Bool {
  wanted = top else return true
  @kits().count(other => @differences(other) < @differences(kit)) < wanted
}

fn Ward.unused_tools(self) -> List<Tool> {
  Set.of(@lines.map(line => line.tool)).keys().filter(tool => not @uses(tool))
}

fn Ward.rarest_first(self) -> List<Tool> {
  known = Tool.all.filter(tool => @uses(tool)).reversed()
  @unused_tools().reversed() + known.sorted_by(tool => {
    Kit.all.count(kit => @rows.any(row => row.kit == kit and row.tool == tool))
  })
}

fn tidied(typed: Str) -> Text { typed.replace("\u{a0}", " ").words().list().join(" ") }

fn Ward.kit_name(self, kit: Kit) -> Text {
  first = @rows.first_where(row => row.kit == kit) else panic("it has no row")
  tidied(kit.spellings[first.kit_way])
}

fn Ward.tool_name(self, tool: Tool) -> Text {
  way = @names.first_where(row => row.tool == tool)?.tool_way
    else @rows.first_where(row => row.tool == tool)?.tool_way
    else @lines.first_where(line => line.tool == tool)?.tool_way
    else panic("nobody typed it")
  tidied(tool.spellings[way])
}

fn Ward.instructions(self, kit: Kit) -> Text {
  var removals = "", additions = ""
  for tool in @rarest_first() {
    spare = @spare(kit, tool)
    if spare > 0 { removals.add("    remove {spare} x {@tool_name(tool)}\n") }
    if spare < 0 { additions.add("    add    {-spare} x {@tool_name(tool)}\n") }
  }

  "  {@kit_name(kit)}\n{removals}{additions}"
}

fn title(tied: Int, differences: Int) -> Text {
  gap = differences.with_noun("difference")
  if tied == 1 {
    return if differences == 0 { "Exact match" } else { gap }
  }

  if differences == 0 { return "TIE: {tied} recipes match exactly" }
  "TIE: {tied} recipes with {gap} each"
}

// The model has no index, so it has to be told how many recipes were `checked`.
pub fn Ward.report(self, limit: Int, checked: Int, top: Int? = none) -> Text {
  var text = "On the bench: {Tool.all.sum(tool => @on_bench(tool)).with_noun("piece")}\n"
  for tool in @unused_tools() {
    advice = if @has_names_for(tool) { "" } else { ", so check the spelling" }
    text.add("In no recipe{advice}: {@on_bench(tool)} x {@tool_name(tool)}\n")
  }

  close = @close_kits(limit)
  listed = close.filter(kit => @is_in_top(kit, top))
  for tied in listed.chunks_by(kit => @differences(kit)) {
    text.add("\n{title(tied.size, @differences(tied[0]))}\n")
    for kit in tied { text.add(@instructions(kit)) }
  }

  found = if close.is_empty() { "none" } else { "{close.size}" }
  text.add("\nChecked {checked} of {@kits().size.with_noun("recipe")}, ")
  text.add("and found {found} within {limit.with_noun("difference")}.\n")
  left_out = close.size - listed.size
  if left_out > 0 { text.add("Not shown: {left_out.with_noun("recipe")}.\n") }
  text
}
