// The file in which she keeps her lessons from one evening to the next.
import io
import json { Json }
import ./stock { Lesson, Stock }

data Pages { lessons: List<Lesson> }

Pages is Json { is_saved = true }

// The message names the file.
pub data Failure { message: Text }

fn decode(path: Path, saved: [u8]?) -> List<Lesson> {
  // What was written reads back just as it was.
  claim every pages: Pages {
    if saved is some(text) and json.spells(text, pages) { succeeds and result == pages.lessons }
  }

  bytes = saved else return []
  pages = json.decode_saved<Pages>(bytes) catch e {
    fail Failure { message: "{path} isn't a notebook that she can read: {e}" }
  }

  pages.lessons
}

spec fn is_notebook_of(text: [u8], lessons: [Lesson]) -> Bool {
  any pages: Pages { json.spells(text, pages) and pages.lessons == lessons }
}

fn encode(take lessons: List<Lesson>) -> List<u8> {
  claim is_notebook_of(result, lessons)

  json.encode(Pages { lessons }).into_bytes()
}

// A missing file is an empty notebook.
pub fn read(path: Path) -> List<Lesson> {
  claim if succeeds {
    (result.is_empty() and io.read failed io.Error { reason: :missing, .. })
      or any io.read(from, _) returned bytes { from == path and result == decode(path, bytes) }
  }

  bytes = io.read(path) catch e {
    if e.reason == :missing { return [] }
    fail Failure { message: "{e}" }
  }

  decode(path, bytes)
}

// Returns the file's new contents. A lesson that's there already is written again, so that taking
// one of the two back leaves the other.
fn with_added(path: Path, saved: [u8]?, lesson: Lesson) -> List<u8> {
  // It has all the lessons that were there, and then this one.
  claim if decode(path, saved) returns had { succeeds and is_notebook_of(result, had + [lesson]) }

  var lessons = decode(path, saved)
  lessons.push(lesson)
  encode(lessons)
}

fn with_struck_out(path: Path, saved: [u8]?, name: Str, lore: Stock) -> List<u8> {
  claim if decode(path, saved) returns had {
    succeeds and is_notebook_of(result, had.filter(lesson => not lesson.is_about(name, lore)))
  }

  encode(decode(path, saved).filter(lesson => not lesson.is_about(name, lore)))
}

fn with_taken_back(path: Path, saved: [u8]?, lesson: Lesson) -> List<u8> {
  // It loses one copy of the lesson, if it has any, and keeps the rest in order.
  claim if decode(path, saved) returns had {
    succeeds
      and if had.has(lesson) {
        any at, other in had {
          other == lesson and is_notebook_of(result, had[..at] + had[at + 1..])
        }
      } else {
        is_notebook_of(result, had)
      }
  }

  var lessons = decode(path, saved)
  if lessons.find_last_where(other => other == lesson) is some(at) { _ = lessons.remove(at) }
  encode(lessons)
}

// Starts from what's in the file now, since another evening may be using it too.
fn change(path: Path, revised: readonly fn([u8]?) -> List<u8> fails Failure) {
  io.update(path, saved => revised(saved)) catch io.Error(e) { fail Failure { message: "{e}" } }
}

pub fn add(path: Path, lesson: Lesson) { change(path, saved => with_added(path, saved, lesson)) }

pub fn take_back(path: Path, lesson: Lesson) {
  change(path, saved => with_taken_back(path, saved, lesson))
}

pub fn strike_out(path: Path, name: Str, lore: Stock) {
  change(path, saved => with_struck_out(path, saved, name, lore))
}
