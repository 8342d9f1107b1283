// Whether a run or an undo is carried out, or only shown.
import file_details
import io
import ./disk
import ./record/journal { Journal }

pub type Mode = plan | apply

// What's claimed of each function that's given `:plan`.
pub spec fn changes_nothing() -> Bool {
  io.Folder.rename_new never called
    and io.Folder.make_folders never called
    and io.Folder.remove_folder_if_empty never called
    and io.Folder.save never called
    and file_details.copy_permissions never called
    and file_details.set_metadata never called
    and disk.create_as never called
    and Journal.save never called
}
