// The register: lenders, and the artworks that they've lent.
import idmap { Groups, Id, IdMap }
import json { Json }
import ./fields { Email, Line, is_same_name }

pub data Lender { name: Line, email: Email }

// `code` is the borrower's own number for the object, such as L.2027.4.
pub data Artwork { code: Line, title: Line }

pub type Register {
  lenders: IdMap<Lender> = IdMap.new(),
  artworks: IdMap<Artwork> = IdMap.new(),
  loans: Groups<Lender, Artwork> = Groups.new(),
}
  claim @loans.joins(@lenders, @artworks)

pub type Refusal = no_lender(Text) | no_artwork(Text) | artwork_exists(Text)

pub Refusal is Shown {
  fn text(self) -> LogLine {
    match self {
      :no_lender(name) => "there is no lender {name}"
      :no_artwork(code) => "there is no artwork {code}"
      :artwork_exists(code) => "there is already an artwork {code}"
    }
  }
}

pub fn Register.new() -> Register { Register {} }

// Adds a lender, or changes the address of the one that has this name.
pub fn Register.put_lender(edit self, take lender: Lender) {
  if @lender_named(lender.name) is some(id) {
    @lenders.at(id).email = lender.email
  } else {
    _ = @lenders.add(lender)
  }
}

pub fn Register.add_artwork(edit self, lender_name: Str, take artwork: Artwork) {
  lender = @lender_named(lender_name) else fail Refusal.no_lender(lender_name)
  if @artwork_coded(artwork.code) is not none { fail Refusal.artwork_exists(artwork.code) }
  @loans.put(lender, @artworks.add(artwork))
}

fn Register.lender_named(self, name: Str) -> Id<Lender>? {
  @lenders.id_at(try @lenders.values.find_where(lender => is_same_name(lender.name, name)))
}

fn Register.artwork_coded(self, code: Str) -> Id<Artwork>? {
  @artworks.id_at(try @artworks.values.find_where(artwork => is_same_name(artwork.code, code)))
}

// The register as a tree, which is how it's saved and shown. No link in a tree can dangle, whatever
// has been done to the file.
pub data Tree { lenders: List<LenderFile> }
pub data LenderFile { lender: Lender, artworks: List<ArtworkFile> }
pub data ArtworkFile { artwork: Artwork }

pub Tree is Json { is_saved = true }

pub fn Register.tree(self) -> Tree {
  Tree {
    lenders: @lenders.ids().map(id => LenderFile {
      lender: @lenders.at(id),
      artworks: @loans.members_of(id).map(artwork => @artwork_file(artwork)),
    }),
  }
}

fn Register.artwork_file(self, artwork: Id<Artwork>) -> ArtworkFile {
  ArtworkFile { artwork: @artworks.at(artwork) }
}

pub fn Register.from_tree(take tree: Tree) -> Register {
  var register = Register {}
  for file in take tree.lenders {
    lender = register.lenders.add(file.lender)
    for loan in file.artworks {
      register.loans.put(lender, register.artworks.add(loan.artwork))
    }
  }

  register
}
