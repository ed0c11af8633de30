// What a listing's two pictures held when they were read, so that a later change can be noticed.
import bytes { Bytes }
import cores
import io
import sha256
import ./folders { crops_folder }
import ./listings { Listing }
import ./sheets { Side }

pub type Digest = [u8; 32]

pub data Sighting { listing: Listing, front: Digest, back: Digest }

pub fn Sighting.picture(self, side: Side) -> (Str, Digest) {
  match side {
    :front => (@listing.front, @front)
    :back => (@listing.back, @back)
  }
}

pub data Sightings { cards: List<Sighting> }
pub Sightings is Bytes { is_saved = true }

pub fn read(folder: io.Folder, ready: [Listing]) -> Sightings {
  claim if succeeds {
    result.cards.size == ready.size and every at, card in result.cards { card.listing == ready[at] }
  }

  claim if succeeds {
    every card in result.cards { read_card returned card }
  }

  Sightings { cards: cores.map(ready, listing => read_card(folder, listing)) }
}

fn read_card(folder: io.Folder, listing: Listing) -> Sighting {
  claim if succeeds {
    result.listing == listing
      and digest(path: "crops/{listing.front}") returned result.front
      and digest(path: "crops/{listing.back}") returned result.back
  }

  Sighting {
    listing,
    front: digest(folder, "{crops_folder}/{listing.front}"),
    back: digest(folder, "{crops_folder}/{listing.back}"),
  }
}

pub fn digest(folder: io.Folder, path: Str) -> Digest {
  // It's the digest of all that the file holds.
  claim if succeeds {
    last io.Folder.read(_, name, _) returned contents
      and name == path
      and result == sha256.sha256(contents)
  }

  sha256.sha256(folder.read(path))
}
