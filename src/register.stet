// The register: lenders, the artworks that they've lent, each artwork's changes in condition, and
// each change's photos.
part restoring

import idmap { Groups, Id, IdMap }
import json { Json }
import time
import ./fields { Email, Line, is_same_name }
import ./outbox { Outbox }

pub data Lender { name: Line, email: Email }

// `code` is the borrower's own number for the object, such as L.2027.4. `changes_recorded` counts
// discarded changes too, so that a number is never given out again.
pub data Artwork {
  code: Line,
  title: Line,
  changes_recorded: Size = 0,
  outbox: Outbox = Outbox.new(),
}

pub data Finding { noticed: time.Date, description: Line, location: Line }
pub data Change { number: Size, finding: Finding, note: Text = "" }

// `digest` is the SHA-256 of the photo, which names its copy in the data folder.
pub data Photo { name: Line, digest: Text, size: Size }

pub type Register {
  lenders: IdMap<Lender> = IdMap.new(),
  artworks: IdMap<Artwork> = IdMap.new(),
  changes: IdMap<Change> = IdMap.new(),
  photos: IdMap<Photo> = IdMap.new(),
  loans: Groups<Lender, Artwork> = Groups.new(),
  histories: Groups<Artwork, Change> = Groups.new(),
  albums: Groups<Change, Photo> = Groups.new(),
}
  // No link leads to something that has been removed.
  claim @loans.joins(@lenders, @artworks)
  claim @histories.joins(@artworks, @changes)
  claim @albums.joins(@changes, @photos)
  // Everything hangs from a lender, so a listing that follows the links leaves nothing out.
  claim every artwork: Id<Artwork> {
    if @artworks.has(artwork) { @loans.owner_of(artwork) is not none }
  }
  claim every change: Id<Change> {
    if @changes.has(change) { @histories.owner_of(change) is not none }
  }
  claim every photo: Id<Photo> {
    if @photos.has(photo) { @albums.owner_of(photo) is not none }
  }
  // A change that's in a report stays as the lender was told of it, photos and all.
  claim every pub method {
    every change: Id<Change> {
      if (old self).is_reported(change) { @keeps_change(change, old self) }
    }
  }
  // Only sending, settling and withdrawing alter the record of what a lender has had.
  claim every pub method except [update_outbox] {
    every id: Id<Artwork> {
      if (old self).artworks.has(id) {
        @artworks.has(id) and @artworks.at(id).outbox == (old self).artworks.at(id).outbox
      }
    }
  }

pub type Refusal =
  | no_lender(Text)
  | no_artwork(Text)
  | artwork_exists(Text)
  | no_change(Size)
  | no_photo(Text)
  | photo_exists(Text)
  | note_changed
  | miscounted(next: Size)
  | already_reported(report: Size)

pub Refusal is Shown {
  fn text(self) -> LogLine {
    match self {
      :no_lender(name) => "there is no lender {name}"
      :no_artwork(code) => "there is no artwork {code}"
      :artwork_exists(code) => "there is already an artwork {code}"
      :no_change(number) => "that artwork has no change {number}"
      :no_photo(name) => "that change has no photo {name}"
      :photo_exists(name) => "a change can't have two photos named {name}"
      :note_changed => "someone else changed the note while it was being edited"
      :miscounted(next) =>
        "the register is damaged: change {next} was reported, but isn't counted in changes_recorded"
      :already_reported(report) => "that change went out in report {report}, so record a new one"
    }
  }
}

pub fn Register.new() -> Register { Register {} }

// Adds a lender, or changes the address of the one that has this name.
pub fn Register.put_lender(edit self, take lender: Lender) {
  if @lender_named(lender.name) is some(id) {
    @lenders.at(id).email = lender.email
  } else {
    _ = @lenders.add(lender)
  }
}

pub fn Register.add_artwork(edit self, lender_name: Str, take artwork: Artwork) {
  lender = @lender_named(lender_name) else fail Refusal.no_lender(lender_name)
  if @artwork_coded(artwork.code) is not none { fail Refusal.artwork_exists(artwork.code) }
  @loans.put(lender, @artworks.add(artwork))
}

// Returns the new change's number.
pub fn Register.record(edit self, code: Str, take finding: Finding) -> Size {
  // The artwork has this change, with its next number, and no other change is altered.
  claim if succeeds {
    artwork = (old self).find_artwork(code)
    result == (old self).artworks.at(artwork).changes_recorded + 1
      and @artworks.at(artwork).changes_recorded == result
      and @histories.members_of(artwork).last() is some(change)
      and @changes.at(change) == Change { number: result, finding: old finding }
  }

  claim every change: Id<Change> { @keeps_change(change, old self) }

  // No report has that number, so the change waits to be sent.
  claim if succeeds {
    @artworks.at((old self).find_artwork(code)).outbox.is_waiting(result)
  }

  artwork = @find_artwork(code)
  number = @artworks.at(artwork).changes_recorded + 1
  if @artworks.at(artwork).outbox.report_of(number) is not none { fail Refusal.miscounted(number) }
  @artworks.at(artwork).changes_recorded = number
  @histories.put(artwork, @changes.add(Change { number, finding }))
  number
}

pub fn Register.discard(edit self, code: Str, number: Size) {
  claim if succeeds {
    @alters_only((old self).find_waiting_change(code, number), old self)
  }

  change = @find_waiting_change(code, number)
  while @albums.members_of(change).last() is some(photo) {
    invariant every other: Id<Photo> {
      if (old self).albums.owner_of(other) == change {
        @albums.owner_of(other) == change or @albums.owner_of(other) is none
      } else {
        @albums.owner_of(other) == (old self).albums.owner_of(other)
          and @photos.get(other) == (old self).photos.get(other)
      }
    }

    _ = @albums.remove_member(photo)
    _ = @photos.remove(photo)
  }

  _ = @histories.remove_member(change)
  _ = @changes.remove(change)
}

pub fn Register.note(self, code: Str, number: Size) -> Text {
  @changes.at(@find_waiting_change(code, number)).note
}

// `was` is the note that the new one was made from.
pub fn Register.replace_note(edit self, code: Str, number: Size, was: Str, note: Str) {
  claim if succeeds {
    @alters_only((old self).find_waiting_change(code, number), old self)
  }

  edit change = @changes.at(@find_waiting_change(code, number))
  if change.note != was { fail Refusal.note_changed }
  change.note = note
}

pub fn Register.attach(edit self, code: Str, number: Size, take photo: Photo) {
  claim if succeeds {
    change = (old self).find_waiting_change(code, number)
    @photos_of(change) == (old self).photos_of(change) + [old photo]
      and @alters_only(change, old self)
  }

  change = @find_waiting_change(code, number)
  if @photo_named(change, photo.name) is not none { fail Refusal.photo_exists(photo.name) }
  added = @photos.add(photo)
  @albums.put(change, added)
  prove @albums.members_of(change) == (old self).albums.members_of(change) + [added]
  prove every kept in (old self).albums.members_of(change) {
    @photos.get(kept) == (old self).photos.get(kept)
  }
}

pub fn Register.detach(edit self, code: Str, number: Size, name: Str) {
  // Just one photo goes, and it has this name.
  claim if succeeds {
    change = (old self).find_waiting_change(code, number)
    (old self).photo_named(change, name) is some(gone)
      and is_same_name((old self).photos.at(gone).name, name)
      and @alters_only(change, old self)
      and every photo: Id<Photo> {
        if photo == gone {
          not @photos.has(photo)
        } else {
          @photos.get(photo) == (old self).photos.get(photo)
            and @albums.owner_of(photo) == (old self).albums.owner_of(photo)
        }
      }
  }

  photo = @photo_named(@find_waiting_change(code, number), name) else fail Refusal.no_photo(name)
  _ = @albums.remove_member(photo)
  _ = @photos.remove(photo)
}

pub fn Register.update_outbox<E>(edit self, code: Str, change: fn(edit Outbox) fails E) {
  change(edit @artworks.at(@find_artwork(code)).outbox)
}

pub spec fn Register.has_outbox(self, code: Str, outbox: Outbox) -> Bool {
  @artworks.values.first_where(artwork => is_same_name(artwork.code, code)) is some(artwork)
    and artwork.outbox == outbox
}

fn Register.lender_named(self, name: Str) -> Id<Lender>? {
  @lenders.id_at(try @lenders.values.find_where(lender => is_same_name(lender.name, name)))
}

fn Register.artwork_coded(self, code: Str) -> Id<Artwork>? {
  @artworks.id_at(try @artworks.values.find_where(artwork => is_same_name(artwork.code, code)))
}

fn Register.photo_named(self, change: Id<Change>, name: Str) -> Id<Photo>? {
  @albums.members_of(change).first_where(photo => is_same_name(@photos.at(photo).name, name))
}

fn Register.find_artwork(self, code: Str) -> Id<Artwork> {
  @artwork_coded(code) else fail Refusal.no_artwork(code)
}

// A change that's in a report stays as the lender was told of it.
fn Register.find_waiting_change(self, code: Str, number: Size) -> Id<Change> {
  claim if succeeds {
    @histories.owner_of(result) == @find_artwork(code)
      and @changes.at(result).number == number
      and not @is_reported(result)
  }

  artwork = @find_artwork(code)
  if @artworks.at(artwork).outbox.report_of(number) is some(report) {
    fail Refusal.already_reported(report)
  }

  @histories.members_of(artwork).first_where(change => @changes.at(change).number == number)
    else fail Refusal.no_change(number)
}

spec fn Register.is_reported(self, change: Id<Change>) -> Bool {
  @histories.owner_of(change) is some(artwork)
    and not @artworks.at(artwork).outbox.is_waiting(@changes.at(change).number)
}

// True if this change is as it was in `earlier`, with the same artwork and the same photos, or if
// it wasn't there.
spec fn Register.keeps_change(self, change: Id<Change>, earlier: Register) -> Bool {
  if earlier.changes.has(change) {
    @changes.get(change) == earlier.changes.get(change)
      and @histories.owner_of(change) == earlier.histories.owner_of(change)
      and every photo: Id<Photo> {
        (@albums.owner_of(photo) == change) == (earlier.albums.owner_of(photo) == change)
          and if @albums.owner_of(photo) == change {
            @photos.get(photo) == earlier.photos.get(photo)
          }
      }
  }
}

spec fn Register.alters_only(self, change: Id<Change>, earlier: Register) -> Bool {
  every other: Id<Change> { other == change or @keeps_change(other, earlier) }
}

// The register as a tree, which is how it's saved and shown. No link in a tree can dangle, whatever
// has been done to the file.
pub data Tree { lenders: List<LenderFile> }
pub data LenderFile { lender: Lender, artworks: List<ArtworkFile> }
pub data ArtworkFile { artwork: Artwork, entries: List<Entry> }
pub data Entry { change: Change, photos: List<Photo> }

pub Tree is Json { is_saved = true }

// Returns the changes that aren't in a report.
pub fn ArtworkFile.waiting_entries(self) -> List<Entry> {
  claim result == @entries.filter(entry => @artwork.outbox.is_waiting(entry.change.number))

  @entries.filter(entry => @artwork.outbox.report_of(entry.change.number) is none)
}

pub fn Register.tree(self) -> Tree {
  claim @lists_lenders(result.lenders)

  Tree {
    lenders: @lenders.ids().map(id => LenderFile {
      lender: @lenders.at(id),
      artworks: @loans.members_of(id).map(artwork => @artwork_file(artwork)),
    }),
  }
}

// Returns all that's known of one artwork, and who lent it.
pub fn Register.loan(self, code: Str) -> (Lender, ArtworkFile) {
  claim fails == @artworks.values.all(artwork => not is_same_name(artwork.code, code))
  claim if succeeds {
    artwork = @find_artwork(code)
    is_same_name(result.1.artwork.code, code)
      and @is_file_of(artwork, result.1)
      and @loans.owner_of(artwork) is some(lender)
      and @lenders.get(lender) == result.0
  }

  artwork = @find_artwork(code)
  lender = @loans.owner_of(artwork) else panic("an artwork is only added along with its lender")
  (@lenders.at(lender), @artwork_file(artwork))
}

// A removal reorders a group, so changes and photos are sorted as they're listed.
fn Register.artwork_file(self, artwork: Id<Artwork>) -> ArtworkFile {
  claim @is_file_of(artwork, result)

  entries = @histories.members_of(artwork).map(change => @entry(change))
  ArtworkFile {
    artwork: @artworks.at(artwork),
    entries: entries.sorted_by(entry => entry.change.number),
  }
}

fn Register.entry(self, change: Id<Change>) -> Entry {
  claim @is_entry_of(change, result)

  photos: List<Photo> = @albums.members_of(change).map(photo => @photos.at(photo))
  Entry { change: @changes.at(change), photos: photos.sorted_by(photo => photo.name[..]) }
}

spec fn Register.photos_of(self, change: Id<Change>) -> [Photo] {
  @albums.members_of(change).map(photo => @photos.at(photo))
}

// True if `entry` has this change, and each of its photos once.
spec fn Register.is_entry_of(self, change: Id<Change>, entry: Entry) -> Bool {
  @changes.get(change) == entry.change and is_permutation(entry.photos, @photos_of(change))
}

// True if `file` has this artwork, and an entry for each of its changes and for no other.
spec fn Register.is_file_of(self, artwork: Id<Artwork>, file: ArtworkFile) -> Bool {
  changes = @histories.members_of(artwork)
  @artworks.get(artwork) == file.artwork
    and file.entries.size == changes.size
    and (every change in changes {
      any entry in file.entries { @is_entry_of(change, entry) }
    })
    and every entry in file.entries {
      any change in changes { @is_entry_of(change, entry) }
    }
}

// True if `files` has a file for each of this lender's artworks, and for no other.
spec fn Register.lists_loans(self, lender: Id<Lender>, files: [ArtworkFile]) -> Bool {
  artworks = @loans.members_of(lender)
  files.size == artworks.size and every at, file in files { @is_file_of(artworks[at], file) }
}

// True if `files` has all that's in the register, and nothing else.
spec fn Register.lists_lenders(self, files: [LenderFile]) -> Bool {
  files.size == @lenders.size() and every at, file in files {
    file.lender == @lenders.values[at] and @lists_loans(@lenders.id_at(at), file.artworks)
  }
}
