// Why a picture's original couldn't be downloaded, and what to do about it.
import ./original { Original }

pub type Problem =
  | preview_only
  | gone
  | no_link
  | unreadable_link
  | foreign_link
  | refused(status: u16)
  | replaced(by: Original)
  | other_version
  | wrong_piece
  | not_the_original
  | too_large
  | files_down(detail: Text, retry_after: Duration)
  | catalog_down(detail: Text, retry_after: Duration)
  | not_tried

pub type Remedy = new_link | wait(at_least: Duration) | start_over | give_up

pub fn Problem.remedy(self) -> Remedy {
  match self {
    :refused(_) | :other_version | :wrong_piece => :new_link
    :files_down(_, retry_after) => :wait(retry_after)
    :replaced(_) => :start_over
    :not_the_original => :start_over  // A power cut may have damaged what was here.
    :catalog_down(_, _) => :give_up   // The call has already been tried again.
    :preview_only | :gone | :no_link | :unreadable_link | :foreign_link => :give_up
    :too_large | :not_tried => :give_up
  }
}

// Whether the next picture would probably fare no better.
pub fn Problem.is_outage(self) -> Bool { self is :files_down(_, _) | :catalog_down(_, _) }

// How long a server asked to be left alone.
pub fn Problem.rest(self) -> Duration {
  match self {
    :files_down(_, retry_after) | :catalog_down(_, retry_after) => retry_after
    else => 0s
  }
}

pub fn Problem.explanation(self) -> Text {
  match self {
    :preview_only => "the service only offers a reduced preview"
    :gone => "it was removed from the service before it could be downloaded"
    :no_link => "the catalog issued no link for it"
    :unreadable_link => "its link can't be read"
    :foreign_link => "its link doesn't lead to FILES_URL"
    :refused(status) => "the file server refused its link, with status {status}"
    :replaced(_) => "it was replaced while it was being downloaded"
    :other_version => "the file server has a different version from the catalog"
    :wrong_piece => "the file server sent the wrong piece of it"
    :not_the_original => "the file server sent something else, such as a preview or a damaged file"
    :too_large => "it's too large a file for this kind of disk"
    :files_down(detail, _) => "the file server failed: {detail}"
    :catalog_down(detail, _) => "the catalog failed to issue a link: {detail}"
    :not_tried => "the run ended before it was downloaded"
  }
}
