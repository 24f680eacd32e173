// Lemmas that tie the facts about a tree to the list of its branches.
part of outline

pub proof fn uses_are_counted(branch: Branch, id: Id) {
  claim times_used(branch, id) == branches_of(branch).count(it => it.id == id)

  if branch.content is :group(children) {
    prove every child in children {
      times_used(child, id) == branches_of(child).count(it => it.id == id)
    } by {
      uses_are_counted(child, id)
    }

    counts_add_up(children, id)
  }
}

proof fn instruments_are_listed(branch: Branch, id: Id) {
  claim is_within(branch, id) == any it in branches_of(branch) { it.id == id and not it.is_group() }

  if branch.content is :group(children) {
    prove every child in children {
      is_within(child, id) == any it in branches_of(child) { it.id == id and not it.is_group() }
    } by {
      instruments_are_listed(child, id)
    }
  }
}

proof fn counts_add_up(children: [Branch], id: Id) {
  require every child in children {
    times_used(child, id) == branches_of(child).count(it => it.id == id)
  }

  claim children.flat_map(child => branches_of(child)).count(it => it.id == id)
    == children.sum(child => times_used(child, id))

  if children.size > 0 { counts_add_up(children[..children.size - 1], id) }
}

// With distinct ids, looking a branch up by its id finds that very branch.
pub proof fn id_names_one(band: Branch, a: Branch, b: Branch) {
  require has_distinct_ids(band)
  require branches_of(band).has(a) and branches_of(band).has(b) and a.id == b.id
  claim a == b

  uses_are_counted(band, a.id)
}

pub proof fn parts_are_listed(band: Branch, part: Branch) {
  require branches_of(band).has(part)
  claim every it in branches_of(part) { branches_of(band).has(it) }

  if band != part and band.content is :group(children) {
    prove every child in children {
      if branches_of(child).has(part) {
        every it in branches_of(part) { branches_of(child).has(it) }
      }
    } by {
      parts_are_listed(child, part)
    }
  }
}
