// Why a picture's original couldn't be downloaded.
pub type Problem =
  | preview_only
  | gone
  | no_link
  | foreign_link
  | refused(status: u16)
  | not_the_original
  | unavailable(detail: Text)

pub fn Problem.explanation(self) -> Text {
  match self {
    :preview_only => "the service only offers a reduced preview"
    :gone => "it was removed from the service before it could be downloaded"
    :no_link => "the catalog issued no link for it"
    :foreign_link => "its link doesn't lead to FILES_URL"
    :refused(status) => "the file server refused its link, with status {status}"
    :not_the_original => "the file server sent something else, such as a preview or a damaged file"
    :unavailable(detail) => detail
  }
}
