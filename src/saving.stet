// Saves the folder that a merge makes, whole or not at all.
import error
import file_trees
import io
import system
import ./carrying { add_held, carry_over, open_held }
import ./character_file
import ./decision_text
import ./decisions { Decisions }
import ./documents
import ./holding
import ./layout
import ./merging { Merged }
import ./new_folder { add, saved_nothing_held }
import ./office_folder { OfficeFolder }
import ./redrawing { RedrawnOffice, are_redrawn_only_by_same, head_is_not_redrawn }
import ./refusal { Refusal }
import ./reports { Report }
import ./rewriting
import ./saving_offices { add_document, add_documents, add_offices, open_documents }

// Saves a new folder, which is laid out as an office's is, so it can head a later merge. The first
// office is the head office.
pub fn save_merged(
  out: Path,
  offices: [RedrawnOffice],
  decided: Decisions,
  merged: Merged,
) -> Report {
  proved require every redrawn in offices { merging.includes(merged, redrawn.set) }
  proved require are_redrawn_only_by_same(offices, decided)
  proved require head_is_not_redrawn(offices)
    and merging.preserves_codes(offices[0].original(), merged.set)

  // This follows each document from its office's file to the bytes that are saved.
  // - Rule 1: drawn with the merged characters, they look as that file does with the redrawn ones.
  // - Rule 3: the head office's records don't change.
  // - Rule 4: a document that can't be rewritten keeps its bytes.
  claim before add_document(_, _, saved) {
    last open_documents(redrawn) returned _
      and last io.Folder.read(_, name) returned file
      and if documents.decode(file) returns original
          and holding.can_rewrite(redrawn.original(), system.raw_name_bytes(name), original) {
            documents.decode(saved) returns rewritten
              and rewriting.shows_same(redrawn.set, original, merged.set, rewritten)
              and if identical(redrawn, offices[0]) { rewritten.records == original.records }
          } else {
            saved == file
          }
  }

  claim if succeeds {
    any add(_, name, saved) returned _ {
      name == "characters.gjc" and saved == character_file.encode(merged.set)
    }
  }

  // Rule 5: each office has one turn.
  claim if succeeds { add_documents.calls.size == offices.size }
  claim before add_documents(_, redrawn, _, destination) {
    offices.get(add_documents.calls.size) is some(next)
      and identical(redrawn, next)
      and destination
        == if add_documents.calls.size == 0 {
          "documents"
        } else {
          "documents/{redrawn.office.label}"
        }
  }

  // Rule 5: each held folder that's found has one turn.
  claim if succeeds {
    last open_held returned found and carry_over.calls.size == found.size
  }

  claim before carry_over(_, folder, _) {
    last open_held returned found
      and found.get(carry_over.calls.size) is some(next)
      and identical(folder, next)
  }

  // Rule 1: after the last document is read, every office's characters are as they first were.
  claim before io.Folder.read(_, _) { OfficeFolder.check_unchanged never called }
  claim if succeeds {
    last open_held returned found
      and (every redrawn in offices { was_unchanged(redrawn.office.folder) })
      and every folder in found { was_unchanged(folder) }
  }

  // Rule 9: the report says that nothing is held only if that's so.
  claim if succeeds and result.holds_nothing() { saved_nothing_held() }

  paths = offices.map(redrawn => redrawn.office.folder.path)
  held_folders = open_held(paths)
  office_folder.check_overlap(paths + held_folders.map(folder => folder.path))

  var report = Report {}
  no_limits = system.TreeOptions {
    max_total_bytes: Size.largest(),
    max_entries: Size.largest(),
    max_name_bytes: Size.largest(),
    max_depth: Size.largest(),
    allow_control_chars: true,
  }

  file_trees.save_tree_with(out, no_limits, tree => {
    add(edit tree, layout.characters_name, character_file.encode(merged.set))
    tree.add_folder(layout.documents_name)
    report.outcomes = add_offices(edit tree, offices, merged)
    report.carried = add_held(edit tree, held_folders, report.outcomes)
    add(edit tree, layout.code_table_name, report.code_table())
    add(edit tree, layout.report_name, report.summary(merged.set))
    if not decided.list.is_empty() {
      add(edit tree, layout.decisions_name, decision_text.print(decided.list))
    }

    for redrawn in offices { redrawn.office.folder.check_unchanged() }
    for folder in held_folders { folder.check_unchanged() }
  }) catch error.Error(e) {
    fail Refusal { message: e.operator_message() }
  }

  report
}

spec fn was_unchanged(folder: OfficeFolder) -> Bool {
  any OfficeFolder.check_unchanged(checked) returned _ { identical(checked, folder) }
}
