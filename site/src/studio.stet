// The lesson that's open, and what follows from it.
import ./examples { Example }
import ./score { room_in, score_of, standing_in }

pub var lesson = Example.adi.lesson()

pub live score = score_of(@lesson)
pub live room = room_in(@lesson)
pub live standing = standing_in(@lesson)
