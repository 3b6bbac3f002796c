// Divides a report's photos among messages, so that each message is within a size limit.

// MIME's longest line of base64, not counting the CR LF that ends it.
const base64_line_bytes = 76

// Returns the size of a file once it's in a message: four bytes for every three or part of three,
// and a CR LF for each line.
pub fn base64_size(file_size: Size) -> Int {
  // A full line holds 57 of the file's bytes.
  claim result == 4 * ((file_size + 2) / 3) + 2 * ((file_size + 56) / 57)

  encoded = 4 * file_size.ceil_div(3)
  encoded + 2 * encoded.ceil_div(base64_line_bytes)
}

// A photo as it's sent. `digest` is the SHA-256 of its contents, `file_size` is its own size, and
// `encoded_size` is all that it adds to a message.
pub data Enclosure { name: Text, digest: Text, file_size: Size, encoded_size: Size }

// The report doesn't fit in a message, even with no photos.
pub data TextTooLarge { text_size: Size, limit: Size }

// Each of these photos is over the limit, even in a message of its own.
pub data PhotosTooLarge { photos: List<Enclosure>, text_size: Size, limit: Size }

// Returns the photos for each message. `text_size` is the size of a message that has no photos, and
// a `limit` of none means that the server has none.
pub fn divide(photos: [Enclosure], text_size: Size, limit: Size?) -> List<List<Enclosure>> {
  // It's refused only if something can't fit, and the refusal lists every such photo.
  claim fails == (limit is some(most) and not each_fits_alone(photos, text_size, most))
  claim (fails TextTooLarge) == (limit is some(most) and text_size > most)
  claim if fails PhotosTooLarge(refusal) {
    limit is some(most)
      and refusal.photos == photos.filter(photo => text_size + photo.encoded_size > most)
  }

  claim if succeeds {
    // Every photo is in exactly one message, and they stay in order.
    result.size >= 1 and result.flat_map(batch => batch) == photos
  }

  claim if succeeds and limit is some(most) {
    every batch in result { message_size(batch, text_size) <= most }
  }

  // Photos that fit in one message aren't split, and no message is sent for nothing.
  claim if succeeds
      and (limit is none or limit is some(most) and message_size(photos, text_size) <= most) {
    result.size == 1
  }

  claim if succeeds and not photos.is_empty() {
    every batch in result { not batch.is_empty() }
  }

  most = limit else return [copy photos]
  if text_size > most { fail TextTooLarge { text_size, limit: most } }
  room = most - text_size
  too_large = photos.filter(photo => photo.encoded_size > room)
  if not too_large.is_empty() {
    fail PhotosTooLarge { photos: too_large, text_size, limit: most }
  }

  var batches = List<List<Enclosure>>(), batch = List<Enclosure>(), used = 0
  for at, photo in photos {
    invariant batches.flat_map(done => done) + batch == photos[..at]
    invariant used == batch.sum(held => held.encoded_size) and 0 <= used <= room
    invariant batches.is_empty() or message_size(photos[..at], text_size) > most

    if used + photo.encoded_size > room {
      batches.push(replace(edit batch, []))
      used = 0
    }

    batch.push(photo)
    used += photo.encoded_size
  }

  batches.push(batch)
  batches
}

spec fn message_size(photos: [Enclosure], text_size: Int) -> Int {
  text_size + photos.sum(photo => photo.encoded_size)
}

pub spec fn each_fits_alone(photos: [Enclosure], text_size: Int, limit: Int) -> Bool {
  text_size <= limit and every photo in photos { text_size + photo.encoded_size <= limit }
}
