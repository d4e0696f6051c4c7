// Lemmas about an image's chains and names.

part of images

pub proof fn base_is_shallower(image: Image, at: Int) {
  spec links = image.links(at, image.max_depth)

  require image.is_valid_at(at)

  claim if image.entries[at].base() is some(base) { image.links(base, image.max_depth) < links }

  if image.entries[at].base() is some(base) { more_links_allowed(image, base, image.max_depth - 1) }
}

proof fn more_links_allowed(image: Image, at: Int, most: Int) {
  claim if image.links(at, most) <= most { image.links(at, most + 1) == image.links(at, most) }
  decreases max(most, 0)

  if most > 0 and image.entries.get(at)?.base() is some(base) {
    more_links_allowed(image, base, most - 1)
  }
}

pub proof fn names_rise(image: Image, count: Int) {
  require image.is_valid() and 0 <= count <= image.entries.size
  claim every at in 0..count {
    every earlier in 0..at { image.entries[earlier].name < image.entries[at].name }
  }

  if count > 0 {
    names_rise(image, count - 1)
    prove image.is_valid_at(count - 1)
  }
}
