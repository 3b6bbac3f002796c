// Builds the register from its saved tree. Each step claims that what it adds is listed as the tree
// has it, and that what was added earlier still is.
part of register

pub fn Register.from_tree(take tree: Tree) -> Register {
  claim result.lists_lenders((old tree).lenders)

  var register = Register {}
  for file in take tree.lenders { register.restore_lender(file) }
  register
}

fn Register.restore_lender(edit self, file: LenderFile) {
  claim every files: List<LenderFile> {
    if (old self).lists_lenders(files) { @lists_lenders(files + [file]) }
  }

  lender = @lenders.add(file.lender)
  for at, loan in file.artworks {
    invariant @lists_loans(lender, file.artworks[..at])
    invariant every other: Id<Lender> {
      every files: List<ArtworkFile> {
        if other != lender and (old self).lists_loans(other, files) { @lists_loans(other, files) }
      }
    }

    @restore_artwork(lender, loan)
  }
}

fn Register.restore_artwork(edit self, lender: Id<Lender>, file: ArtworkFile) {
  require @lenders.has(lender)
  claim identical(@lenders, old @lenders)
  claim every other: Id<Lender> {
    every files: List<ArtworkFile> {
      if (old self).lists_loans(other, files) {
        @lists_loans(other, if other == lender { files + [file] } else { files })
      }
    }
  }

  artwork = @artworks.add(file.artwork)
  @loans.put(lender, artwork)
  prove @loans.members_of(lender) == (old self).loans.members_of(lender) + [artwork]

  for at, entry in file.entries {
    invariant @histories.members_of(artwork).size == at

    _ = @restore_entry(artwork, entry)
  }

  prove @is_file_of(artwork, file)
  prove every other: Id<Artwork> {
    every kept: ArtworkFile {
      if (old self).is_file_of(other, kept) { @is_file_of(other, kept) }
    }
  }
}

// Returns the new change's id.
fn Register.restore_entry(edit self, artwork: Id<Artwork>, entry: Entry) -> Id<Change> {
  require @artworks.has(artwork)
  claim identical(@lenders, old @lenders)
    and identical(@loans, old @loans)
    and identical(@artworks, old @artworks)
  claim @is_entry_of(result, entry) and @keeps_entries_of(old self)
  claim @histories.members_of(artwork) == (old self).histories.members_of(artwork) + [result]
  claim every other: Id<Artwork> {
    other == artwork or @histories.members_of(other) == (old self).histories.members_of(other)
  }

  change = @changes.add(entry.change)
  @histories.put(artwork, change)
  prove @albums.members_of(change).size == 0
  for at, photo in entry.photos {
    invariant @albums.members_of(change).size == at
    invariant every done in 0..at {
      @photos.get(@albums.members_of(change)[done]) == entry.photos[done]
    }

    invariant every other: Id<Change> {
      other == change or @albums.members_of(other) == (old self).albums.members_of(other)
    }

    invariant every kept: Id<Photo> {
      if (old self).photos.has(kept) { @photos.get(kept) == (old self).photos.get(kept) }
    }

    @albums.put(change, @photos.add(photo))
  }

  prove @photos_of(change) == entry.photos
  prove every other: Id<Change> {
    if other != change { @photos_of(other) == (old self).photos_of(other) }
  }

  change
}

spec fn Register.keeps_entries_of(self, earlier: Register) -> Bool {
  every change: Id<Change> {
    if earlier.changes.has(change) {
      @changes.get(change) == earlier.changes.get(change)
        and @photos_of(change) == earlier.photos_of(change)
    }
  }
}
