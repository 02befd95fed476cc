// A checkpoint as older versions saved it. All of this stays only so that their state still opens.
part of archive

data CheckpointV1 {
  size: Size = 0,
  place: PlaceV1? = none,
  gaps: List<Size> = [],
  unread_files: List<SeenFile> = [],
}

CheckpointV1 is Bytes

data PlaceV1 {
  inode: Int,
  offset: Size,
  modified: FileTime,
  finished: List<MarkV1> = [],
  may_be_copy: Bool = false,
  hole: Size = 0,
  created: Int? = none,
}

data MarkV1 { inode: Int, created: Int?, offset: Size, digest: [u8; 32] }

fn upgraded(take checkpoint: CheckpointV1) -> Checkpoint {
  CheckpointV1 { size, place, gaps, unread_files } = take checkpoint
  some(saved) = place else return Checkpoint { size, gaps, unread_files }
  id = FileId { inode: saved.inode, created: saved.created }

  // A file with no text yet had a place at offset 0, and some versions didn't note it as unread.
  is_begun = saved.offset > 0
  Checkpoint {
    size,
    place: Place {
      file_id: if is_begun { id } else { none },
      offset: saved.offset,
      modified: saved.modified,
      finished: saved.finished.map(old_mark => old_mark.upgraded()),
      may_be_copy: saved.may_be_copy,
      hole: saved.hole,
    },
    gaps,
    unread_files: if not is_begun and unread_files.is_empty() {
      [SeenFile { id, modified: saved.modified }]
    } else {
      unread_files
    },
  }
}

fn MarkV1.upgraded(self) -> Mark {
  Mark { file_id: FileId { inode: @inode, created: @created }, offset: @offset, digest: @digest }
}
