// Lemmas about the links and the room that an image's files need.

part of loading

spec fn depths_in(image: Image) -> Depths {
  Depths { of: range_list(0, image.entries.size).map(id => image.links(id, image.max_depth)) }
}

proof fn blank_file_has_room(stored: Volume, image: Image, id: FileId) {
  require has_shape_of(stored, image) and stored.is_blank(id)
  require every other, file in stored.files {
    file.blocks.size <= image.entries[other].blocks(image.block_size)
  }

  claim stored.disk.used + image.entries[id].blocks(image.block_size) <= image.blocks()

  room_among_first(stored.files, image.entries, image.block_size, id)
}

proof fn room_among_first(
  files: [volume.File],
  entries: [Entry],
  block_size: disk.BlockSize,
  id: FileId,
) {
  spec room = entries.sum(entry => entry.blocks(block_size)) - files.sum(file => file.blocks.size)

  require files.size == entries.size
  require every other, file in files { file.blocks.size <= entries[other].blocks(block_size) }

  claim room
    >= if id < files.size { entries[id].blocks(block_size) - files[id].blocks.size } else { 0 }

  if files.size > 0 {
    room_among_first(files[..files.size - 1], entries[..files.size - 1], block_size, id)
  }
}
