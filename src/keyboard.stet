// Tells the Esc key from the Esc that begins one of a terminal's own keys or replies.
//
// term_ui takes almost any Esc and `[` for the start of one, and swallows the keys that follow. So
// each Esc that begins none is passed on under a name that can't be mistaken.
import screen_io { ScreenIo }
import tasks

const esc: u8 = 0x1b
const escape_key = "\x1b[27u"  // as kitty's keyboard protocol writes it
const paste_start = "\x1b[200~"
const paste_end = "\x1b[201~"

// How the keys and reports of xterm, rxvt and Linux's console end, after Esc `[` and after Esc `O`.
const ends_after_bracket = ascii_set("ABCDEFGHIOPQRSZabcd")
const ends_after_o = ascii_set("ABCDEFHIMPQRSXabcdjklmnopqrstuvwxy")

// How long to wait for the rest of a terminal's own key, and of a reply.
const key_wait = 50ms
const reply_wait = 1s  // as in term_ui

type ReplyStart = likely | possible | ruled_out

// Whether what has followed an Esc begins as a reply does. It takes two bytes to tell. The keys of
// a possible reply are held back, but only a likely one is given the longer wait.
fn reply_start(run: [u8]) -> ReplyStart {
  match run {
    [']' | 'P', '0'..='9', ..] | ['P', '>' | '!', '|', ..] | ['_', 'G', ..] => :likely

    // Someone could well type these, as `]l` goes to the next hold and the next layer.
    [']', 'l' | 'L', ..] | ['P', '>' | '!', ..] => :possible
    else => :ruled_out
  }
}

type Origin = terminal | typed | undecided

// `run` is what has followed an Esc, and was undecided before its last byte.
fn origin_of(run: [u8]) -> Origin {
  match run {
    [] | ['[' | 'O' | ']' | 'P' | '_'] | ['[', '[' | 'M' | ';'..='?'] => :undecided

    // term_ui finds the end of one that has a number.
    ['[', '0'..='9'] | ['[', ';'..='?', '0'..='9'] => :terminal
    ['[', end] if ends_after_bracket.has(end) => :terminal
    ['[', '[', 'A'..='E'] => :terminal
    ['O', .., '0'..='9' | ';'] => :undecided
    ['O', .., end] if ends_after_o.has(end) => :terminal

    // A report of the mouse has three more bytes.
    ['[', 'M', .., last] if last >= ' ' => if run.size == 5 { :terminal } else { :undecided }

    // Anything else has to be a reply, whose text ends with Esc `\`, or after `]` with a bell.
    _ if reply_start(run) is :ruled_out => :typed
    [.., '\x1b', '\\'] => :terminal
    [.., '\x1b', _] => :typed
    [']', .., '\x07'] => :terminal
    [.., '\x1b' | ' '..='~' | 0x80..=0xff] => :undecided
    else => :typed
  }
}

pub type Input {
  // An Esc and what has followed it, while that's undecided.
  held: List<u8> = [],
  ready: Deque<u8> = Deque(),
  // The latest bytes, as many as a paste's marker has.
  recent: List<u8> = [],
  is_pasting: Bool = false,
  was_esc_typed: Bool = false,
  last_arrival: MonotonicTime = MonotonicTime.distant_past(),
}

pub shared port Unread = Input { add, patience, release, take_ready }

pub fn Input.new() -> Input { Input {} }

fn Input.add(edit self, bytes: [u8], now: MonotonicTime) {
  @last_arrival = now
  for byte in bytes {
    @recent.push(byte)
    if @recent.size > paste_start.size { _ = @recent.remove(0) }

    if @is_pasting {
      @pass_on([byte])
      @is_pasting = @recent != paste_end
    } else if @recent == paste_start {
      // A paste mustn't run as commands, even if its marker came so slowly that it seemed typed.
      if @was_esc_typed { @pass_on(paste_start) } else { @pass_on([byte]) }
      @is_pasting = true
    } else {
      @hold_or_pass_on(byte)
    }
  }
}

fn Input.hold_or_pass_on(edit self, byte: u8) {
  if @held.is_empty() and byte != esc { return @pass_on([byte]) }
  @held.push(byte)
  while not @held.is_empty() {
    match origin_of(@held[1..]) {
      :undecided => return
      :typed => @release()
      :terminal => {
        @pass_on(replace(edit @held, []))
        @was_esc_typed = false
      }
    }
  }
}

// Takes the held Esc for the key, and passes on what followed it, up to any other Esc.
fn Input.release(edit self) {
  if @held.is_empty() { return }
  run = @held.split_off(1)
  next_esc = run.find_or_end(esc)
  @pass_on(escape_key)
  @pass_on(run[..next_esc])
  (@held, @was_esc_typed) = (copy run[next_esc..], true)
}

fn Input.pass_on(edit self, bytes: [u8]) {
  for byte in bytes { @ready.push_back(byte) }
}

fn Input.take_ready(edit self, max_bytes: Size) -> List<u8> {
  var taken = List<u8>()
  while taken.size < max_bytes and @ready.pop_front() is some(byte) { taken.push(byte) }
  taken
}

// How long to wait for the rest of what's held. There's always some wait, since the rest may have
// arrived during a slow change.
fn Input.patience(self, now: MonotonicTime) -> Duration {
  if @held.is_empty() { return forever }
  match reply_start(@held[1..]) {
    :likely => max(@last_arrival + reply_wait - now, key_wait)
    :possible | :ruled_out => key_wait
  }
}

// Wraps the terminal's provider, and needs `Unread` to be provided too.
pub data Keyboard {}

pub Keyboard is ScreenIo {
  forward size, palette, is_full_screen, hold, release, draw, write, wait_for_resize, suspend

  fn read(self, max_bytes: Size) -> ScreenIo.read {
    var is_closed = false
    loop {
      ready = Unread.take_ready(max_bytes)
      if not ready.is_empty() { return :bytes(ready) }
      if is_closed { return :closed }

      patience = Unread.patience(Clock.monotonic())
      match tasks.limit_waits(patience, () => ScreenIo.read(max_bytes)) {
        :bytes(arrived) => Unread.add(arrived, Clock.monotonic())
        :closed => {
          Unread.release()
          is_closed = true
        }
        // The caller's own deadline, as for a timer, says nothing about the keys.
        :timed_out if not tasks.is_canceled() => Unread.release()
        :timed_out | :canceled => return :canceled
        :malformed => return :malformed
      }
    }
  }
}
