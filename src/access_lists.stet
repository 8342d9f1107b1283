// A folder's POSIX access lists, which Linux keeps as two extended attributes.
import io
import unix { FileControl, FileInfo }

const access_name = "system.posix_acl_access"
const default_name = "system.posix_acl_default"

// Each is as the disk stores it, or is empty if the folder has no such list.
pub data AccessLists { access: List<u8> = [], default: List<u8> = [] }

pub fn AccessLists.on(folder: io.Folder) -> AccessLists {
  AccessLists { access: read_list(folder, access_name), default: read_list(folder, default_name) }
}

fn read_list(folder: io.Folder, name: Str) -> List<u8> {
  match take FileInfo.get_attribute(folder.handle, name) {
    :ok(list) => list
    :failed(:missing | :unsupported) => []
    :failed(reason) => fail folder.error("", reason)
  }
}

// A new folder may have inherited lists from its parent. Setting an empty one removes that.
pub fn AccessLists.give_to(self, folder: io.Folder) {
  set_list(folder, default_name, @default)
  set_list(folder, access_name, @access)
}

fn set_list(folder: io.Folder, name: Str, list: [u8]) {
  if read_list(folder, name) == list { return }
  if FileControl.set_attribute(folder.handle, name, list) is :failed(reason) {
    fail folder.error("", reason)
  }
}
