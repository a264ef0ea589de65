// A change leaves the rows that it replaced in the store's journal. They have to be purged from the
// disk before anyone is shown a letter which says that they're gone.
import server/rules
import ./state { database, State }

// Returns once the disk has nothing that was erased up to `seen`. A purge rewrites the whole store,
// so the State counts the erasures that have had one.
pub fn catch_up_with(seen: State) {
  erasures = seen.letters.size()
  if erasures <= seen.purged_erasures { return }

  database.erase_removed_data()
  database.change(rules.no_caller(), (state, _) => {
    state.purged_erasures = max(state.purged_erasures, erasures)
  })
}
