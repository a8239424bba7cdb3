// How an object, some of its bytes and a pointer to it are written down.
import ./holds { HoldId }

// Ids are never used twice, so an old pointer can't be mistaken for a pointer to a new object.
pub type ObjectId = distinct Int

pub const max_object_size = 0xffff_ffff
pub type ObjectSize = Int where 0 <= it <= max_object_size

// Some bytes of one object.
pub data Region { object: ObjectId, start: Int, size: Int }

pub fn Region.end(self) -> Int { @start + @size }

// Null has no origin, and nor does a pointer that was made from a number. For those, a report
// shows where the pointer itself was read from. One with no hold may use all of its object.
pub data Pointer {
  address: Int,
  origin: ObjectId?,
  hold: HoldId? = none,
  read_from: Region? = none,
}

pub fn Pointer.is_null(self) -> Bool { @address == 0 and @origin is none }
