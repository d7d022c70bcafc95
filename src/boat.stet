// A boat, as it's saved.
import server/store
import ../share/length { Units }

pub type BoatName = Text
  where not it.is_blank() and it.char_count() <= 80,
    "Enter the boat's name, in up to 80 characters."

pub type Remark = Text where it.char_count() <= 120, "Keep this to 120 characters."

// `tape` is what the owner measures in, and so what the boat's next sail will be in.
pub data BoatDetails { name: BoatName, design: Remark, berth: Remark, tape: Units }

pub data Boat { owner_id: Text, details: BoatDetails }

// Anyone can join, and the loft's screens load every boat. So once an owner has this many, only a
// sailmaker can add another.
pub const max_own_boats = 25

pub data BoatIndexes { owner: store.Index<Text> }

pub BoatIndexes is store.Indexes<Text, Boat> {
  fn add_keys(edit self, _id: Text, boat: Boat) { @owner.add(boat.owner_id) }
}
