// Keeps what was put in the drafts file from outside, so that a save doesn't destroy it.
import file_details
import io

// `unreported` is the name of the latest kept file, until the user has been told of it.
pub type Keeper { folder: Path, unreported: Text? = none }

pub fn Keeper.new(folder: Path) -> Keeper { Keeper { folder } }

// Copies the file, which has to hold these bytes, to the first name that's free.
pub fn Keeper.keep(edit self, file: Path, bytes: [u8]) {
  var number = 1
  while io.exists("{@folder}/{kept_name(number)}") { number += 1 }

  // A copy is never more open than its original, as a newly saved file could be.
  kept: Path = "{@folder}/{kept_name(number)}"
  file_details.copy_new(file, kept)
  @unreported = kept_name(number)

  // The file may have changed again since it was read, and then those bytes haven't been kept.
  if io.read(kept) != bytes { fail io.error(file, :changed) }
}

fn kept_name(number: Int) -> Text { "drafts-outside-{number}.json" }

pub fn Keeper.take_news(edit self) -> Text? {
  "drafts.json was changed from outside, and is kept as {try @unreported.take()}."
}
