// Redraws a merge's offices by its decisions.
import ./characters { CharacterSet }
import ./decisions { Decisions, LabeledSet }
import ./merging { Merged }
import ./offices { Office, sets_of }
import ./replacing { KeptShapes }
import ./rewriting { Renumbering }

// `set` has the office's characters as they're merged, with the shapes that their groups keep.
pub type RedrawnOffice { pub readonly office: read Office, pub readonly set: CharacterSet }
  claim replacing.has_same_codes(@original(), @set)

pub fn RedrawnOffice.original(self) -> read CharacterSet { @office.folder.set }

// The first office is the head office.
pub fn redraw_all(all: [Office], decided: Decisions) -> List<RedrawnOffice> {
  require all.size > 0
  proved require sets_of(all).allow(decided.list)

  claim result.size == all.size
    and every at, redrawn in result { identical(redrawn.office, all[at]) }

  // Rule 1 and Rule 2: only a `same` decision changes a shape.
  claim are_redrawn_only_by_same(result, decided)

  // Rule 3: no decision changes the head office.
  claim head_is_not_redrawn(result)

  // Rule 10: a group comes out with its `keep`'s shape.
  claim every_keep_takes_effect(result, decided)

  sets = sets_of(all).all
  kept = KeptShapes.new(decided, sets)
  var redrawn = List<RedrawnOffice>()
  for at, office in all {
    invariant redrawn.size == at and (at == 0 or head_is_not_redrawn(redrawn))
    invariant are_redrawn_only_by_same(redrawn, decided)
    invariant every index, done in redrawn {
      identical(done.office, all[index])
        and decisions.has_nothing_overruled(decided.list, sets, done.set)
    }

    set = if at == 0 { copy office.folder.set } else { kept.redraw(office.folder.set) }
    redrawn.push(RedrawnOffice { office, set })
  }

  proof nothing_overruled_is_enough(redrawn, decided, sets)
  redrawn
}

// If no `keep` overrules a shape that's left, every `keep` has taken effect.
proof fn nothing_overruled_is_enough(
  offices: [RedrawnOffice],
  decided: Decisions,
  sets: [LabeledSet],
) {
  require offices.size == sets.size, are_redrawn_only_by_same(offices, decided)
  require every index, office in offices {
    identical(office.original(), sets[index].set)
      and decisions.has_nothing_overruled(decided.list, sets, office.set)
  }

  claim every_keep_takes_effect(offices, decided)

  prove every source in offices {
    every _, kept in source.original().characters { decisions.is_drawn(sets, kept.shape) }
  }

  decisions.choice_covers_whole_group(decided)
}

// Rule 2: shapes that were decided different never get one code, in one office or in two.
pub proof fn different_shapes_stay_apart(
  decided: Decisions,
  a: RedrawnOffice,
  b: RedrawnOffice,
  merged: Merged,
) {
  require merging.includes(merged, a.set),
    replacing.changes_only_by_same(decided.list, a.original(), a.set)
  require merging.includes(merged, b.set),
    replacing.changes_only_by_same(decided.list, b.original(), b.set)

  claim if Renumbering.new(a.set, merged) returns first
      and Renumbering.new(b.set, merged) returns second {
    every left_code, left in a.original().characters {
      every right_code, right in b.original().characters {
        if decided.calls_different(left.shape, right.shape) {
          first.new_codes.get(left_code) != second.new_codes.get(right_code)
        }
      }
    }
  }
}

// ## What the claims mean

pub spec fn head_is_not_redrawn(offices: [RedrawnOffice]) -> Bool {
  offices.size > 0 and identical(offices[0].set, offices[0].original())
}

pub spec fn are_redrawn_only_by_same(offices: [RedrawnOffice], decided: Decisions) -> Bool {
  every office in offices {
    replacing.changes_only_by_same(decided.list, office.original(), office.set)
  }
}

// If any office has a `keep`'s shape, every office's characters in that group are merged with it.
spec fn every_keep_takes_effect(offices: [RedrawnOffice], decided: Decisions) -> Bool {
  every source in offices {
    every _, kept in source.original().characters {
      every office in offices {
        every code, character in office.original().characters {
          if decisions.is_chosen_for(decided.list, kept.shape, character.shape) {
            office.set.shape_of(code) == kept.shape
          }
        }
      }
    }
  }
}
