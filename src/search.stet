// Finds the recipes that are close to the bench, and ranks them.
import ./packs { Pack }
import ./prefix { RecipeId }
import ./trays { Changes, Tray }

pub data Match { id: RecipeId, name: Text, changes: Changes, differences: Int }

// All the matches that are equally close. More than one is a tie.
pub data Rank { differences: Int, matches: List<Match> }

// `checked` is how many recipes were compared with the bench in full.
pub data Findings { ranks: List<Rank>, checked: Size }

pub fn find(pack: Pack, bench: Tray, limit: Size) -> Findings {
  ids = candidates(pack, bench, limit)
  Findings { ranks: ranked(close_matches(pack, bench, limit, ids)), checked: ids.size }
}

fn candidates(pack: Pack, bench: Tray, limit: Size) -> List<RecipeId> {
  // The index could miss recipes that are further away than it was built for.
  if limit > pack.limit {
    return List.filled_by(pack.recipe_count(), id => RecipeId(id))
  }

  prefix.candidates(bench, limit, key => pack.postings(key))
}

fn close_matches(pack: Pack, bench: Tray, limit: Size, ids: [RecipeId]) -> List<Match> {
  var matches = List<Match>()
  for id in ids {
    recipe = pack.recipe(id)
    changes = trays.changes(bench, recipe.tray)
    differences = changes.differences()
    if differences <= limit {
      matches.push(Match { id, name: recipe.name, changes, differences })
    }
  }

  matches
}

// Closest first. The matches in a tie stay in the order that they came in.
fn ranked(take matches: List<Match>) -> List<Rank> {
  matches.sort_by(found => found.differences)
  var ranks = List<Rank>()
  for found in take matches {
    if ranks.size > 0 and ranks[ranks.size - 1].differences == found.differences {
      ranks[ranks.size - 1].matches.push(found)
    } else {
      ranks.push(Rank { differences: found.differences, matches: [found] })
    }
  }

  ranks
}
