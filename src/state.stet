// The stored data, and the rules that every change to it has to pass.
import error
import unicode
import server/saved_state { Tx }
import server/store
import ./access { Role }
import ./artwork { Artwork }
import ./color { Contrast }
import ./mappings { Mapping }
import ./names { Name }
import ./review { Rollover, Variant }

// One client's logo variants.
pub data Library { name: Name, mapping: Mapping? = none }

pub type Variants = store.Table<(Text, Text), Variant, store.InMemory, VariantIndexes>

// By library, and by name in Unicode's NFC. It isn't unique, since an older library may have one
// name in two spellings.
pub data VariantIndexes { nfc_name: store.Index<(Text, Text)> }

pub VariantIndexes is store.Indexes<(Text, Text), Variant> {
  fn add_keys(edit self, key: (Text, Text), _variant: Variant) {
    @nfc_name.add((key.0, unicode.nfc(key.1)))
  }
}

pub type State {
  pub contrast_limit: Contrast = 4.5,  // WCAG's level AA for text
  pub libraries: store.Table<Text, Library> = store.Table(),
  pub variants: Variants = store.Table(),  // by library and name
}

pub State is store.Tables

pub const database = saved_state.Database<State>.new()

// These two fail with 404 if there's no such row.
pub fn State.library(self, id: Str) -> Library { error.found(@libraries.get(id)) }

pub fn State.variant(self, id: Str, name: Str) -> Variant {
  _ = @library(id)
  error.found(@variants.get((id, name)))
}

pub fn State.rollover(self, id: Str) -> Rollover {
  claim if succeeds {
    result.limit == @contrast_limit and @libraries.row(id)?.mapping == result.mapping
  }

  mapping = @library(id).mapping
    else fail error.conflict("This library has no mapping yet.", code: "no_mapping")
  Rollover { mapping, limit: @contrast_limit }
}

// Gives a variant this artwork in place of `saved`, which the caller has just read from its row,
// and returns whether they differ. Only unchanged artwork keeps its acceptance.
pub fn State.replace_artwork(
  edit self,
  id: Str,
  name: Str,
  saved: Artwork,
  take artwork: Artwork,
) -> Bool {
  if artwork == saved { return false }
  @variants.put((id, name), Variant { artwork, acceptance: none })
  true
}

// Counts the library's variants that have this name in any spelling.
pub fn State.spellings(self, id: Str, name: Str) -> Int {
  @variants.count_by(it => it.nfc_name, (id, unicode.nfc(name)))
}

pub const max_variants = 2_000
pub const library_is_full: Literal = "A library can have at most 2,000 variants."

pub State is saved_state.Stored {
  keeps_members = true

  fn rules(before: State, after: State, edit tx: Tx) {
    // A new table won't compile until it's listed here.
    State { contrast_limit, libraries, variants } = after
    is_director = tx.role >= Role.art_director.rank

    limit_by_director = is_director or contrast_limit == before.contrast_limit
    kept_limit = tx.keeps_rule("only an art director sets the contrast limit", limit_by_director)
    proved require kept_limit

    // This also keeps new shapes from going out under an old acceptance.
    signed = variants.all_changes(before.variants, (_, _, new) => {
      new?.acceptance is none or (is_director and new?.acceptance?.by == tx.user_id)
    })

    kept_signed = tx.keeps_rule("only an art director accepts a variant, in their own name", signed)
    proved require kept_signed

    has_library = variants.all_changes(before.variants, ((id, _), _, new) => {
      new is none or libraries.has(id)
    })

    none_left = libraries.all_changes(before.libraries, (id, _, new) => {
      new is not none or variants.count_under(id) == 0
    })

    kept_library = tx.keeps_rule("every variant is in a library", has_library and none_left)
    proved require kept_library

    has_no_twin = variants.all_changes(before.variants, ((id, name), was, new) => {
      was is not none or new is none or after.spellings(id, name) == 1
    })

    tx.guard_rule("a new variant's name isn't there in another spelling", has_no_twin)

    within_limit = variants.all_changes(
      before.variants,
      ((id, _), _, _) => variants.count_under(id) <= max_variants,
    )
    tx.guard_rule("a library has at most 2,000 variants", within_limit, message: library_is_full)
  }
}
