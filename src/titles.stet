// Whether another entry has a novel's author and either of its titles. That's two questions:
// - `other_novel_listed_as` asks it of the catalog as it is today.
// - `other_novel_sold_as` asks it of the titles that deals were signed under.
part of state

// ## When two namings are one novel's

pub type Identity = [u8; 32]

// A novel is known by its author and either of its titles, since a Korean one can be translated in
// many ways. If it has no Korean title, its second identity is the same as its first.
pub fn identities(naming: Naming) -> (Identity, Identity) {
  (title, korean_title) = (spelling.key(naming.title), spelling.key(naming.korean_title))
  by_title = identity(title, naming.author)
  (by_title, if korean_title.is_empty() { by_title } else { identity(korean_title, naming.author) })
}

// This is hashed because a long title in Hangul would be too large for an index.
fn identity(title_key: Str, author: Str) -> Identity {
  sha256.sha256("{title_key}\n{spelling.key(author)}")
}

spec fn has_identity(naming: Naming, known_as: Identity) -> Bool {
  identities(naming).0 == known_as or identities(naming).1 == known_as
}

pub spec fn is_same_novel(naming: Naming, other: Naming) -> Bool {
  has_identity(naming, identities(other).0) or has_identity(naming, identities(other).1)
}

pub fn shares_identity(naming: Naming, other: Naming) -> Bool {
  claim result == is_same_novel(naming, other)

  (own, theirs) = (identities(naming), identities(other))
  own.0 == theirs.0 or own.0 == theirs.1 or own.1 == theirs.0 or own.1 == theirs.1
}

// Tries the title, and then the Korean title.
fn find_by_either_title<T: Owned>(naming: Naming, find: fn(Identity) -> T?) -> T? {
  (by_title, by_korean_title) = identities(naming)
  find(by_title) else try find(by_korean_title)
}

// ## The catalog today

pub data NovelIndexes { identity: store.Index<Identity> }

pub NovelIndexes is store.Indexes<Text, Novel> {
  fn add_keys(edit self, _id: Text, novel: Novel) {
    (by_title, by_korean_title) = identities(novel.naming())
    @identity.add_unique(by_title)
    if by_korean_title != by_title { @identity.add_unique(by_korean_title) }
  }
}

// Finds a novel, other than this one, that has this author and either of these titles now.
pub fn State.other_novel_listed_as(self, naming: Naming, novel_id: Str) -> Novel? {
  claim (result is not none) == @is_listed_elsewhere(naming, novel_id)

  find_by_either_title(naming, known_as => @find_listed(known_as, novel_id))
}

pub spec fn State.is_listed_elsewhere(self, naming: Naming, novel_id: Str) -> Bool {
  any id: Text {
    id != novel_id and @novels.row(id) is some(other) and is_same_novel(other.naming(), naming)
  }
}

fn State.find_listed(self, known_as: Identity, novel_id: Str) -> Novel? {
  claim (result is none) == every id: Text {
    if @novels.row(id) is some(other) and has_identity(other.naming(), known_as) { id == novel_id }
  }

  (id, novel) = try @novels.find(it => it.identity, known_as)
  if id == novel_id { none } else { novel }
}

// ## The titles that deals were signed under

// Returns none for a negotiation that hasn't been signed.
pub fn State.signed_as(self, id: Str) -> Naming? {
  deal = try @negotiations.get(id)
  if not deal.stage.was_signed() { return none }
  @former_namings.get(id) else (try @novels.get(deal.novel_id)).naming()
}

pub data FormerNamingIndexes { identity: store.Index<Identity> }

pub FormerNamingIndexes is store.Indexes<Text, Naming> {
  fn add_keys(edit self, _id: Text, naming: Naming) {
    (by_title, by_korean_title) = identities(naming)
    @identity.add(by_title)
    if by_korean_title != by_title { @identity.add(by_korean_title) }
  }
}

// Finds the id of a novel, other than this one, that was retitled after a binding deal was signed
// under this author and either of these titles. One that hasn't been retitled is still listed as
// that, so the question above finds it.
pub fn State.other_novel_sold_as(self, naming: Naming, novel_id: Str, today: Date) -> Text? {
  claim (result is not none) == @is_sold_elsewhere(naming, novel_id, today)

  find_by_either_title(naming, known_as => @find_sold(known_as, novel_id, today))
}

pub spec fn State.is_sold_elsewhere(self, naming: Naming, novel_id: Str, today: Date) -> Bool {
  any id: Text {
    @is_binding_elsewhere(id, novel_id, today)
      and @former_namings.row(id) is some(former)
      and is_same_novel(former, naming)
  }
}

spec fn State.is_binding_elsewhere(self, id: Str, novel_id: Str, today: Date) -> Bool {
  @negotiations.row(id) is some(deal) and deal.is_binding(today) and deal.novel_id != novel_id
}

fn State.find_sold(self, known_as: Identity, novel_id: Str, today: Date) -> Text? {
  claim (result is none) == every id: Text {
    if @former_namings.row(id) is some(former) and has_identity(former, known_as) {
      not @is_binding_elsewhere(id, novel_id, today)
    }
  }

  ids = @former_namings.all_with_key(it => it.identity, known_as).keys()
  for done, id in ids {
    invariant every i in 0..done { not @is_binding_elsewhere(ids[i], novel_id, today) }

    if @negotiations.get(id) is some(deal)
        and deal.is_binding(today)
        and deal.novel_id != novel_id {
      return deal.novel_id
    }
  }

  none
}
