// What the caption remembers of the last thing that a person did, which is over too soon to read
// by. A new press ends any notice, and so does pointing at another book of the tower.
import ./book { Book }

const seconds_to_say_why = 4

// What a person has tried to move, and couldn't.
pub type Refused = lamp | book(Book)

pub type Notice = nothing | refusal(refused: Refused, seconds_left: F32) | taken_out

pub fn Notice.of(refused: Refused) -> Notice { :refusal(refused, seconds_to_say_why) }

pub fn Notice.fade(edit self, seconds: F32) {
  :refusal(refused, left) = self else return
  self = if left > seconds { :refusal(refused, left - seconds) } else { :nothing }
}

// A person has changed the tower or the lamp, so an earlier refusal is old news.
pub fn Notice.drop_refusal(edit self) {
  if self is :refusal(_, _) { self = :nothing }
}

// The pointer has come to a spare book, or left one. A refused book's drag ends among the cart's,
// so drifting over those doesn't cut its reason short.
pub fn Notice.browse(edit self) {
  if self is not :refusal(:book(_), _) { self = :nothing }
}
