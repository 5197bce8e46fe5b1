// The reports that the scenes expect of `set`, and the numbers in them.
import server/scenarios { CommandResult }

pub fn in_place_preview(size: Int) -> CommandResult {
  in_place_report(size, "Would move 0 bytes and write {size} bytes.")
}

pub fn in_place_report(size: Int, totals: Str) -> CommandResult {
  stdout = """
    edit in place    {size} bytes (chosen)
    shift neighbors  saves nothing
    relocate labels  saves nothing

    {totals}

    """
  CommandResult { stdout }
}

pub fn copy_report(size: Str, moves: Str, moved: Str) -> CommandResult {
  stdout = """
    edit in place    doesn't fit
    shift neighbors  doesn't fit
    relocate labels  doesn't fit
    move the sound   {size} bytes (chosen)

    {moves}
    Moved {moved} bytes and wrote {size} bytes, as a new copy of the file.

    """
  CommandResult { stdout }
}

// The numbers in a report's last line: the bytes moved, those written, and any in an undo record.
pub fn totals_in(summary: Str) -> (Int, Int, Int) {
  line = summary.lines().last() else panic("no report")
  match line.replace(",", "").words().filter_map(word => word.to_int())[..] {
    [] => (0, 0, 0)
    [moved, written] => (moved, written, 0)
    [moved, written, undo] => (moved, written, undo)
    else => panic("not a report")
  }
}

pub fn bytes_sent_to_disk() -> Int { Disk.write_at.calls.sum(call => call.args.data.size) }
