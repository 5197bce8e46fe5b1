// Other runs take turns with `set`, and other programs act whenever they like.
import file_details
import io
import server/scenarios { check_concurrent, main_host, run_command, write_file }
import ../drawn { Sketch, Wish }
import ../main { with_recording }
import ../samples { broadcast, chunk, cluttered, format, live, sound, wave }
import ./machine {
  Way, all_files, drop_and_grow, fail_disk_after_undo_record, first_operation_after,
  has_undo_record, leave_undo_record, mend_disk, put_back, refusal, run_interrupted, stored,
}

test "two commands at once act as if one ran after the other" with scenarios {
  set_time_limit(120s)
  way = each(Way.all)
  other = each("show a.wav", "set a.wav artist=Ann")
  (first, second) = each((way.command, other), (other, way.command))
  with_recording(broadcast(), () => check_concurrent(first, second))
}

test "a drop and another command at once act as if one ran after the other" with scenarios {
  set_time_limit(120s)
  other = each("chunks a.wav", "set a.wav drop=DISP drop=levl")
  with_recording(cluttered(), () => check_concurrent(drop_and_grow, other))
}

const correct_title = "set a.wav 'title=Morning news'"

const changed_meanwhile = "a.wav: it has changed since it was read"

test "sound that a recorder adds just after a title is corrected stays" with scenarios {
  with_recording(live("Mornign news", 8000), () => {
    operation = first_operation_after(correct_title, () => stored().contains("Morning"))
    result = run_interrupted(correct_title, operation, () => {
      write_file("a.wav", live("Morning news", 9920))
    })

    expect result?.exit_code == 0 and stored() == live("Morning news", 9920)
  })
}

test "a recording that's copied over the file as the undo record appears stays" with scenarios {
  other = wave([format(), sound(80_000)])
  with_recording(live("Mornign news", 8000), () => {
    operation = first_operation_after(correct_title, has_undo_record)
    expect run_interrupted(correct_title, operation, () => write_file("a.wav", other))
      == refusal(3, changed_meanwhile)
    expect stored() == other and not has_undo_record()
  })
}

// What a program that ignores the lock may do to a.wav.
type Intrusion =
  | append
  | copy_longer
  | copy_shorter
  | retitle
  | retitle_and_keep_time
  | replace
  | delete
  | rename
  | rename_and_link
  | link_to_another

fn Intrusion.act(self) {
  match self {
    :append => write_file("a.wav", wave([copy stored()[12..], chunk("isle", "more")]))
    :copy_longer => write_file("a.wav", wave([format(), sound(3000)]))
    :copy_shorter => write_file("a.wav", wave([format(), sound(30)]))
    :retitle => write_file("a.wav", stored().replace("Recorder", "Splicers"))
    :retitle_and_keep_time => {
      time = (io.stat("a.wav") else panic("the recording is gone")).modified
      Intrusion.retitle.act()
      file_details.set_times("a.wav", modified: time, accessed: time)
    }
    :replace => {
      write_file("b.wav", wave([format(), sound(30)]))
      io.rename("b.wav", "a.wav")
    }
    :delete => io.remove("a.wav")
    :rename => io.rename("a.wav", "b.wav")
    :rename_and_link => {
      io.rename("a.wav", "b.wav")
      file_details.make_symlink("b.wav", at: "a.wav")
    }
    :link_to_another => {
      write_file("b.wav", wave([format(), sound(30)]))
      io.remove("a.wav")
      file_details.make_symlink("b.wav", at: "a.wav")
    }
  }
}

// Whenever the other program acts, short of the moment before the first write, the command either
// gives up and leaves no trace, or does just what it would have done if it had started afterwards.
fn expect_intrusion_survives(command: Str, intrusion: Intrusion) {
  (files, file) = (all_files(), stored())

  // A copy's rename takes three operations, since the library first looks at both files itself.
  steps = if command == Way.copying.command { 3 } else { 1 }
  first_write = first_operation_after(command, () => stored() != file) - steps
  intrusion.act()
  left = all_files()
  in_turn = (run_command(command), all_files())

  for operation in 1..first_write {
    put_back(files)
    result = run_interrupted(command, operation, () => intrusion.act()) else panic("it had ended")
    if (result, all_files()) == in_turn { continue }

    // The library may be the first to notice a link, and won't open or replace it.
    is_link = intrusion is :rename_and_link | :link_to_another
    expect result == refusal(3, changed_meanwhile)
      or (is_link and result == refusal(3, "a.wav: access is denied"))
    expect all_files() == left
  }
}

test "what another program does before set's first write is never undone" with scenarios {
  set_time_limit(120s)
  way = each(Way.all)
  with_recording(broadcast(), () => expect_intrusion_survives(way.command, each(Intrusion.all)))
}

// Leaves the command's writes in the file, and its undo record beside it.
fn leave_unfinished(command: Str) {
  leave_undo_record(command)
  record = io.read("a.wav.retag-undo")
  expect run_command(command).exit_code == 0
  write_file("a.wav.retag-undo", record)
}

test "what another program does is never undone along with an unfinished edit" with scenarios {
  with_recording(broadcast(), () => {
    leave_unfinished(each(Way.into_filler, Way.to_the_end).command)
    expect_intrusion_survives("set a.wav", each(Intrusion.all))
  })
}

type Fate = made | failed | undone_later

test "an edit that keeps the file's size never loses what's appended, however it ends" (
  sketch: Sketch,
  wishes: List<Wish>,
  fate: Fate,
) with scenarios {
  set_time_limit(120s)
  command = "set a.wav {drawn.batch_for(sketch.file(), wishes).join(" ")}"
  with_recording(sketch.file(), () => {
    (files, file) = (all_files(), stored())
    expect run_command(command).exit_code == 0
    if stored().size != file.size or stored() == file { return }
    put_back(files)
    if fate == :undone_later { leave_unfinished(command) }

    start = all_files()
    var operation = 1
    loop {
      put_back(start)
      if fate == :failed { fail_disk_after_undo_record() }
      result = run_interrupted(command, operation, () => write_file("a.wav", stored() + [7; 20]))
      mend_disk()
      if result is none { break }
      expect stored()[file.size..] == [7; 20]
      operation += 1
    }
  })
}

test "a new take that's moved over a recording while it's copied stays" with scenarios {
  new_take = wave([format(), sound(30)])
  with_recording(broadcast(), () => {
    operation = first_operation_after(Way.copying.command, () => all_files().size == 2)
    result = run_interrupted(Way.copying.command, operation, () => io.save("a.wav", new_take))
    expect result == refusal(3, changed_meanwhile)
    expect all_files().size == 1 and stored() == new_take
  })
}

test "a recording that's deleted while it's copied doesn't come back" with scenarios {
  with_recording(broadcast(), () => {
    operation = first_operation_after(Way.copying.command, () => all_files().size == 2)
    result = run_interrupted(Way.copying.command, operation, () => io.remove("a.wav"))
    expect result == refusal(3, changed_meanwhile) and all_files().is_empty()
  })
}

test "a recording isn't edited through a link that has stopped leading to it" with scenarios {
  command = each(Way.into_filler, Way.copying).command.replace("a.wav", "links/a.wav")
  with_recording(broadcast(), () => {
    io.make_folders("links")
    file_details.make_symlink("../a.wav", at: "links/a.wav")
    write_file("links/b.wav", broadcast())
    operation = first_operation_after(command, () => all_files().size == 2)
    result = run_interrupted(command, operation, () => io.rename("links/b.wav", "links/a.wav"))
    expect result?.exit_code == 3 and io.read("links/a.wav") == broadcast()
    expect all_files().size == 1 and stored() == broadcast()
  })
}

test "no undo record stays behind in a folder that's renamed during an edit" with scenarios {
  command = Way.into_filler.command.replace("a.wav", "today/a.wav")
  with_recording(broadcast(), () => {
    var operation = 1
    loop {
      write_file("today/a.wav", broadcast())
      result = run_interrupted(command, operation, () => io.rename("today", "monday")) else break
      expect io.list_names("monday") == ["a.wav"]
      expect result.exit_code == if io.read("monday/a.wav") == broadcast() { 3 } else { 0 }
      io.remove_tree("monday")
      operation += 1
    }
  })
}
