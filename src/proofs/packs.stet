part of packs

spec fn Pack.has_contents(self, contents: Contents) -> Bool {
  @limit == contents.limit
    and @used_count == contents.used_count
    and @main_names.holds(contents.main_names)
    and @known.holds(contents.known)
    and @recipes.holds(contents.recipes)
    and @index.holds(contents.index)
}

spec fn Contents.are_rows_of(self, catalog: Catalog, index: [List<Posting>]) -> Bool {
  names = catalog.instruments
  index.size == names.size + 1
    and @main_names == names.map(name => name.text.bytes)
    and @known == catalog.known.map(name => known_name_row(name))
    and @recipes == catalog.recipes.map(recipe => recipe_row(recipe, names.size))
    and @index == index.map(postings => postings_row(postings))
}

proof fn rows_decode(pack: Pack, contents: Contents, catalog: Catalog, index: [List<Posting>]) {
  require pack.has_contents(contents), contents.are_rows_of(catalog, index)
  require every row in index { row.size <= 1 << 48 }  // This is true of any list that code made.
  claim pack.has_instruments(catalog.instruments)
  claim pack.has_known_names(catalog.known)
  claim pack.has_recipes(catalog.recipes)
  claim pack.has_index(index)
}
