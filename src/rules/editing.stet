// The rules about uploading and editing files.
import server/saved_state { Tx }
import /src/access { Role }
import /src/state { State }
import /src/tags { Tags }

pub fn attachments_exist(before: State, after: State) -> Bool {
  after.files.all_changes(before.files, (_, _, new_file) => match new_file {
    some(file) => file.tags.requires.all(id => after.files.has(id))
    none => true
  })
}

// A receipt is for one version, so this is what makes it stop counting after an edit.
pub fn versions_rise(before: State, after: State) -> Bool {
  after.files.all_changes(before.files, (_, old_file, new_file) => match (old_file, new_file) {
    (some(earlier), some(later)) => later.version > earlier.version
    else => true
  })
}

pub fn only_owners_edit(before: State, after: State, tx: Tx) -> Bool {
  tx.role == Role.admin.rank or after.files.all_old_rows(before.files, file => {
    before.employers.get(tx.user_id) is some(company) and file.tags.owners.has(company)
  })
}

pub fn owners_keep_their_say(before: State, after: State, tx: Tx) -> Bool {
  tx.role == Role.admin.rank or after.files.all_changes(before.files, (_, old_file, new_file) => {
    company = before.employers.get(tx.user_id) else return false
    later = new_file else return false
    earlier = old_file else later
    later.tags.owners.has(company)
      and (earlier.tags.owners.all(owner => owner == company)
        or have_same_terms(earlier.tags, later.tags))
  })
}

fn have_same_terms(a: Tags, b: Tags) -> Bool {
  a.confidential == b.confidential
    and a.owners.all(owner => b.owners.has(owner))
    and b.owners.all(owner => a.owners.has(owner))
}
