// Why a frame has just the specks that were held for it.
part of recording

proof fn more_are_held(found: [Key], wide: [Vector], specks: [Vector], more: [Key]) {
  require is_permutation(found.map(keys.position) + wide, specks)
  claim is_permutation((found + more).map(keys.position) + wide, specks + more.map(keys.position))
}

proof fn keys_are_in_order(sorted: [Key], found: [Key]) {
  require sorted.is_sorted(), is_permutation(sorted, found), every key in found { keys.is_key(key) }
  claim keys.are_in_order(sorted)
    and is_permutation(sorted.map(keys.position), found.map(keys.position))
  claim every j, key in sorted {
    every i in 0..j {
      not space.comes_before(keys.position(key), keys.position(sorted[i]))
    }
  }
}
