// Resizes full histories of a million entries while a poll of each is being read. It checks that
// the polls go on as if nothing had happened, and prints how long each resize took. Build it to get
// useful times.
import taskwatch { Cursor, GroupCursor, TaskTable, record_size }

const entries = 1 << 20
const group_count = 1 << 16

type Watched { table: TaskTable, tasks: Cursor, groups: GroupCursor }

// Both rings have wrapped, and both cursors are about to read a poll of every entry in theirs.
fn Watched.new() -> Watched {
  var table = TaskTable.new(group_count, entries, group_count, entries)
  all = List.filled_by(group_count, group => table.spawn(group: group))
  var watched = Watched { tasks: table.open(), groups: table.open_groups(), table }
  while not watched.is_done() { _ = watched.read_piece() }
  for _ in 0..entries / group_count {
    for task in all { watched.table.charge(task, task.id) }
    _ = watched.table.open()
    _ = watched.table.open_groups()
  }

  watched.table.poll(edit watched.tasks)
  watched.table.poll(edit watched.groups)
  watched
}

fn Watched.is_done(self) -> Bool { @tasks.is_done() and @groups.is_done() }

fn Watched.read_piece(edit self) -> List<u8> {
  var buffer = [u8(0); 512 * record_size]
  size = @table.read(edit @tasks, edit buffer[..256 * record_size])
  more = @table.read(edit @groups, edit buffer[size..])
  copy buffer[..size + more]
}

fn Watched.resize(edit self, size: Int) {
  start = Clock.monotonic()
  @table.resize_history(size)
  middle = Clock.monotonic()
  @table.resize_group_history(size)
  end = Clock.monotonic()
  Console.print("to {size} entries: {middle - start} for the tasks, {end - middle} for the groups")
}

fn main() {
  var resized = Watched.new(), left_alone = copy resized, bytes_read = 0
  var sizes: List<Int> = [2 * entries, entries, 8 * entries, entries]
  while not left_alone.is_done() {
    if not sizes.is_empty() { resized.resize(sizes.remove(0)) }
    piece = resized.read_piece()
    if piece != left_alone.read_piece() { panic("a resize changed a poll") }
    bytes_read += piece.size
  }

  if not resized.is_done() or bytes_read != 2 * group_count * record_size {
    panic("a poll doesn't have one record for each task or group")
  }

  resized.resize(1)
  resized.resize(entries)
}
