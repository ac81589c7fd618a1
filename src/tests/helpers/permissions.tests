// The modes that tests give to `file_details.chmod`.
pub const no_access = 0o000
pub const usual_file = 0o644
pub const usual_folder = 0o755
pub const read_only_folder = 0o555
