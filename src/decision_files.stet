// Reads a command's files of decisions, and settles which of their faults refuses it.
import io
import ./decision_text
import ./decisions { Conflict, Decision, Decisions, OfficeSets }
import ./mistakes { Mistake }
import ./refusal { Refusal }

// A file's text, or why it can't be read.
type Source = text(Text) | unreadable(io.Error)

// `source` is the position of the file that has the line.
type Place { source: Size, line_number: Int }

type Fault = wrong_line(source: Size, Mistake) | unreadable(io.Error)

pub fn read(paths: [Path], sets: OfficeSets) -> Decisions {
  claim if succeeds { sets.allow(result.list) }

  decide(read_sources(paths), sets) catch fault {
    fail match fault {
      :wrong_line(source, mistake) => refusal.about("{paths[source]}", "{mistake}")
      :unreadable(failure) => Refusal { message: failure.unquoted() }
    }
  }
}

// Stops after the first file that can't be read.
fn read_sources(paths: [Path]) -> List<Source> {
  var sources = List<Source>()
  for path in paths {
    file = io.read(path) catch failure {
      sources.push(:unreadable(failure))
      break
    }

    // A comment may be in any encoding. Stray bytes in a decision make its line malformed.
    sources.push(:text(file.utf8_lossy()))
  }

  sources
}

// Fails with the first fault in the order of reading. The listing ends at a malformed line or an
// unreadable file, so any conflict in it comes before that.
fn decide(sources: [Source], sets: OfficeSets) -> Decisions {
  claim if succeeds { sets.allow(result.list) }

  listing = Listing.of(sources)
  decided = sets.accept(listing.decisions) catch _ { fail listing.first_conflict(sets) }
  if listing.ended_by is some(fault) { fail fault }
  decided
}

// All the files' decisions as one list, since checking a list takes a look at every shape.
type Listing { decisions: List<Decision> = [], places: List<Place> = [], ended_by: Fault? = none }

fn Listing.of(sources: [Source]) -> Listing {
  var listing = Listing {}
  for at, source in sources {
    listing.add(at, source) catch fault {
      listing.ended_by = fault
      break
    }
  }

  listing
}

fn Listing.add(edit self, at: Size, source: Source) {
  match source {
    :unreadable(failure) => fail Fault.unreadable(failure)
    :text(text) => decision_text.each_decision(text, (line_number, decision) => {
      @decisions.push(decision)
      @places.push(Place { source: at, line_number })
    }) catch mistake {
      fail Fault.wrong_line(at, mistake)
    }
  }
}

// No decision can mend an earlier conflict, so a binary search finds the first.
fn Listing.first_conflict(self, sets: OfficeSets) -> Fault {
  first = @decisions.size.partition_point(at => conflict_in(@decisions[..=at], sets) is none)
  conflict = conflict_in(@decisions[..=first], sets) else panic("the list has a conflict")
  Place { source, line_number } = @places[first]
  Fault.wrong_line(source, Mistake { line_number, message: "{conflict}" })
}

fn conflict_in(list: [Decision], sets: OfficeSets) -> Conflict? {
  _ = sets.accept(list) catch conflict { return conflict }
  none
}
