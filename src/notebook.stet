// The file in which she keeps her lessons from one evening to the next.
import io
import json { Json }
import ./stock { Lesson, Stock }

data Pages { lessons: List<Lesson> }

Pages is Json { is_saved = true }

// The message names the file.
pub data Failure { message: Text }

fn decode(path: Path, saved: [u8]?) -> Pages {
  bytes = saved else return Pages { lessons: [] }
  json.decode_saved<Pages>(bytes) catch e {
    fail Failure { message: "{path} isn't a notebook that she can read: {e}" }
  }
}

// A missing file is an empty notebook.
pub fn read(path: Path) -> List<Lesson> {
  bytes = io.read(path) catch e {
    if e.reason == :missing { return [] }
    fail Failure { message: "{e}" }
  }

  decode(path, bytes).lessons
}

// Starts from what's in the file now, since another evening may be using it too.
fn change(path: Path, apply: readonly fn(edit List<Lesson>)) {
  io.update(path, saved => {
    var pages = decode(path, saved)
    apply(edit pages.lessons)
    json.encode(pages).into_bytes()
  }) catch io.Error(e) {
    fail Failure { message: "{e}" }
  }
}

pub fn add(path: Path, lesson: Lesson) { change(path, lessons => lessons.push_unique(lesson)) }

pub fn strike_out(path: Path, name: Str, lore: Stock) {
  change(path, lessons => lessons.retain(lesson => not lesson.is_about(name, lore)))
}
