// The player's best times as this copy of the game knows them, and how they stand with the file.
import ./night_id { NightId }
import ./records { Records, Win }

// What came of saving the records at the latest win.
pub type Saving = due | saved | not_saved

pub type RecordBook {
  pub readonly records: Records,
  pub readonly can_read_file: Bool,
  pub readonly saving: Saving = :saved,
}

// `saved` is none if the file can't be read.
pub fn RecordBook.new(saved: Records?) -> RecordBook {
  RecordBook { records: saved else Records.new(), can_read_file: saved is not none }
}

// Every win calls for a save, even one that can't be a best time, for which `win` is none.
pub fn RecordBook.note_win(edit self, night: NightId, win: Win?) {
  @saving = :due
  if win is some(flown) { @records.add(night, flown) }
}

// Takes in the records that the file holds after a save, or none if it can't be read.
pub fn RecordBook.note_save(edit self, saved: Records?) {
  @can_read_file = saved is not none
  file = saved else Records.new()
  @saving = if file.covers(@records) { :saved } else { :not_saved }
  @records.merge(file)
}
