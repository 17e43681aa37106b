// What a taster sent. The fields are private, so that src/main.stet can say which code reads them.
import server/store
import ./triangle { Position }

pub type Description = Text where it.char_count() <= 500

pub type Answer { pick: Position, description: Description }
pub Answer is store.Row

pub fn Answer.new(pick: Position, description: Description) -> Answer {
  Answer { pick, description }
}

pub fn Answer.reveal_pick(self) -> Position { @pick }

pub fn Answer.reveal_description(self) -> Str { @description }
