// Where each thing lies in an office's folder. A merge lays out its new folder in the same way, and
// each held folder in that, so that either can be merged later.

pub const characters_name = "characters.gjc"
pub const documents_name = "documents"
pub const decisions_name = "decisions.txt"
pub const code_table_name = "codes.tsv"
pub const report_name = "report.txt"

// ## In a folder that's read

pub fn characters_in(folder: Path) -> Path { "{folder}/{characters_name}" }

pub fn decisions_in(folder: Path) -> Path { "{folder}/{decisions_name}" }

// These two are written out, since a constant in a path counts as data. That would change how a
// link at either place is refused.
pub fn documents_in(folder: Path) -> Path { "{folder}/documents" }

pub fn held_in(folder: Path) -> Path { "{folder}/held" }

// ## Below the new folder

pub fn branch_documents(label: Str) -> Text { "{documents_name}/{label}" }

pub fn replaced_characters(label: Str) -> Text { "replaced/{label}.gjc" }

pub fn held_folder(name: Str) -> Text { "held/{name}" }

pub fn held_characters(name: Str) -> Text { "{held_folder(name)}/{characters_name}" }

pub fn held_document(name: Str, path: Str) -> Text { "{held_folder(name)}/{documents_name}/{path}" }
