// Lemmas about the links and the room that an image's files need.

part of loading

spec fn depths_in(image: Image) -> Depths {
  Depths { of: range_list(0, image.entries.size).map(id => image.links(id, image.max_depth)) }
}

proof fn blank_file_has_room(stored: Volume, image: Image, id: FileId) {
  require has_shape_of(stored, image) and stored.is_blank(id)
  require every other, file in stored.files {
    file.blocks.size <= image.entries[other].blocks(image.block_size)
  }

  claim stored.disk.used + image.entries[id].blocks(image.block_size) <= image.blocks()
}
