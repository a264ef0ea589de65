// erasure-console --port N --policy FILE [--dataset FILE] [--data DIR] [--imports DIR]
//
// A console on which a privacy officer plans and confirms the erasure of a customer's data.
// OFFICERS says who may sign in, as name:token pairs with commas between them.
import cli
import io
import json { Json }
import net
import system
import tasks
import server/config
import server/listener
import server/rules
import server/saved_state
import ./commands
import ./dataset { Dataset }
import ./policy { Policy }
import ./purge
import ./queries
import ./state { database }
import ./talk

// Every command and query goes by the policy that the server was started with.
claim before commands.run(_, _, _, used, _) {
  any read_policy returned given { given == used }
}

claim before queries.run(_, _, used, _) {
  any read_policy returned given { given == used }
}

// A server that was given a dataset serves only if it has just loaded that dataset.
claim before listener.serve {
  any cli.read<Options> returned options {
    options.dataset is none or load_dataset(options.dataset) returned _
  }
}

// There's no way to erase, import, end a hold, change a request or log but the one that's proved.
claim never uses state.State.carry_out except [commands.run]
claim never uses state.State.release_hold except [commands.run]
claim never uses state.State.update_request except [commands.run]
claim never uses state.State.add_records except [commands.run]
claim never uses state.State.hand_over_records except [commands.run]
claim never uses state.State.add_to_log except [commands.run]

data Options is cli.Cli {
  port: net.Port,      // where to listen, on this machine
  policy: cli.File,    // the retention policy
  dataset: cli.File?,  // the records that a new store starts from (first start only)
  data: cli.File?,     // the folder that holds the store (data by default)
  imports: cli.File?,  // the folder that IMPORT reads from
}

// The dataset is loaded in one change, so that a crash can't leave half of it.
const store_options = saved_state.Options { max_change_bytes: system.no_limit, erase_within: 1h }

// This isn't `settings.json_file`, which the environment can tell to skip a misspelled key.
fn read_json<T: Json + Owned>(path: Path) -> T {
  contents = io.read(path) catch e { fail config.exit_error(2, "{e}") }
  json.decode_strict<T>(contents) catch e { fail config.exit_error(2, "can't use {path}: {e}") }
}

fn read_policy(file: cli.File) -> Policy {
  policy = read_json<Policy>(file.path())
  if policy.problem() is some(problem) {
    fail config.exit_error(2, "the policy can't be used: {problem}")
  }

  policy
}

fn load_dataset(file: cli.File?) {
  // It returns only once this file's records and holds have been saved.
  claim if succeeds { saved_state.Database.change returned _ }
  claim if succeeds {
    file is some(named) and any read_json<Dataset>(source) returned found {
      source == named.path() and any state.State.load(_, checked, first_holds) returned _ {
        Dataset.to_records(found) returned checked and first_holds == found.holds
      }
    }
  }

  path = file?.path() else fail config.exit_error(2, "a new store needs --dataset")

  // allow(mass-assignment): the dataset is the operator's, and gives the whole of each hold
  given = read_json<Dataset>(path)
  records = given.to_records() catch dataset.BadRecord(bad) {
    fail config.exit_error(2, "the dataset can't be used: {bad}")
  }

  database.change(rules.no_caller(), (state, _) => state.load(records, given.holds))
  Log.line("the dataset is loaded, so later starts must leave --dataset out")
  Log.line("the file {path} keeps every erased value until you delete it")
}

// The last run may have ended between saving an erasure and purging it.
// If this fails, as on a full disk, the store tries again within `erase_within`.
fn finish_erasing() {
  purge.catch_up_with(database.state()) catch e {
    Log.line("can't yet remove erased data from the disk: {e}")
  }
}

fn run_listener(port: net.Port, officers: config.Tokens, policy: Policy, import_folder: Path?) {
  has_listened = listener.serve(
    "127.0.0.1",
    port,
    talk.options,
    number => Console.line("listening on 127.0.0.1:{number}"),
    connection => talk.handle_connection(edit connection, officers, policy, import_folder),
    talk.send_goodbye,
  )
  if not has_listened { tasks.quit(1) }
}

// The exit code is 2 for a bad setting or file, 3 if the store is in use, 4 if it's damaged, and 1
// for any other failure.
fn main() {
  system.private_file_modes()  // so that this machine's other users can't read what it saves
  options = cli.read<Options>("erasure-console")
  officers = config.tokens_from_env("OFFICERS")
  policy = read_policy(options.policy)
  data: Path = options.data?.path() else "data"
  with saved_state.Store = database.open_in(data, store_options) {
    if not database.state().is_loaded {
      load_dataset(options.dataset)
    } else if options.dataset is none {
      finish_erasing()
    } else {
      // Loading it would bring back what has been erased, and ignoring it could drop a hold.
      fail config.exit_error(
        2,
        "the store is already loaded, so the dataset file wasn't read; start without --dataset",
      )
    }

    database.upkeep()
      .run(() => run_listener(options.port, officers, policy, options.imports?.path()))
  }
}
