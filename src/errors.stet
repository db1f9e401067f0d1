// Why a call on a volume failed.

pub table Reason | message: Str {
  bad_path       | "isn't a valid path"
  not_found      | "doesn't exist"
  already_exists | "already exists"
  is_a_directory | "is a directory"
  not_empty      | "isn't empty"
  not_a_frame    | "has no frame number"
  bad_range      | "can't have that range of frames"
  no_space       | "doesn't fit on the disk"
  renumbered     | "was opened before its shot was renumbered"
}

pub data Error { reason: Reason, path: Text }

pub Error is Shown {
  fn text(self) -> Text { "\"{@path}\" {@reason.message}" }
}

pub type MountError = not_a_volume | damaged

pub MountError is Shown {
  fn text(self) -> Text {
    match self {
      :not_a_volume => "the disk doesn't hold a volume"
      :damaged => "the volume's directories are damaged"
    }
  }
}
