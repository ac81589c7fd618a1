// Why a picture's original couldn't be downloaded.
pub type Problem =
  | preview_only
  | gone
  | no_link
  | foreign_link
  | refused(status: u16)
  | other_version
  | wrong_piece
  | not_the_original
  | unavailable(detail: Text)

pub fn Problem.explanation(self) -> Text {
  match self {
    :preview_only => "the service only offers a reduced preview"
    :gone => "it was removed from the service before it could be downloaded"
    :no_link => "the catalog issued no link for it"
    :foreign_link => "its link doesn't lead to FILES_URL"
    :refused(status) => "the file server refused its link, with status {status}"
    :other_version => "the file server has a different version from the catalog"
    :wrong_piece => "the file server sent the wrong piece of it"
    :not_the_original => "the file server sent something else, such as a preview or a damaged file"
    :unavailable(detail) => detail
  }
}
