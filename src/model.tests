// A plain list of what was posted, read, moved and closed, which says what each view has to show.
// It shares no code with the server. It makes no guesses, so it takes a guessed line's conversation
// from the server's list of the whole channel.

import json { Json }
import random
import server/scenarios { Reply, TestClient, wait }
import ./chance { pick }
import ./scenes/shown { grouping_of }
import ./scenes/steps {
  clear_owner, crash_and_restart, log_in, mark_read, move_line, new_agent, resolve, sign_up,
  split_off, take_on,
}

data Member { name: Text, client: TestClient, is_agent: Bool }

data ModelLine {
  number: Int,
  author: Text,
  is_from_agent: Bool,
  at: Moment,
  text: Text,
  reply_to: Int?,
  readers: Set<Text>,
  is_corrected: Bool = false,
  is_split_by_author: Bool = false,
  is_older_than_split_of: Set<Int> = Set(),  // the lines that were split off since this was posted
  is_closed: Bool = false,
  conversation: Int = 0,
}

pub type Model {
  members: List<Member>,
  lines: List<ModelLine> = [],
  owners: Map<Int, Text> = Map(),
  highest_id: Int = 0,
}

pub fn Model.new() -> Model {
  Model {
    members: [
      Member { name: "dana", client: new_agent("dana"), is_agent: true },
      Member { name: "raj", client: new_agent("raj"), is_agent: true },
      Member { name: "ann", client: sign_up("ann"), is_agent: false },
      Member { name: "bo", client: sign_up("bo"), is_agent: false },
    ],
  }
}

// Does one random thing on both the server and the model.
pub fn Model.take_step(edit self, edit rng: random.Rng) {
  member = pick(edit rng, @members)
  (agents, employees) = (@members[..2], @members[2..])
  ids_before = @lines.map(line => line.conversation)
  match if @lines.is_empty() { 0 } else { rng.below(24) } {
    0..=4 => @post(member, edit rng)
    5..=6 => @read_some(member, edit rng)
    7..=9 => @correct(pick(edit rng, agents), edit rng)
    10 => wait(1h)
    11 => @shut_out_and_let_back(rng.below(@members.size))
    12..=14 => @try_resolving(member, edit rng)
    15..=17 => @change_owner(pick(edit rng, @members[..3]), edit rng)
    18 => @dismiss_and_appoint(pick(edit rng, agents))
    19..=22 => @try_splitting(pick(edit rng, employees), edit rng)
    else => crash_and_restart()
  }

  @take_guesses(ids_before)
}

data Draft is Json { text: Text, reply_to: Int? }

fn Model.post(edit self, member: Member, edit rng: random.Rng) {
  texts: [Str] = ["ok", " Is it on? ", "LT-4471", "printer\ntoner", "@ann \"VPN\" café", "Bo, why?"]
  (number, text) = (@lines.size + 1, pick(edit rng, texts))
  reply_to = if number > 1 and rng.below(4) == 0 { some(1 + rng.below(@lines.size)) } else { none }
  wait(1s)  // so that no two lines have the same time
  reply = member.client.post("/lines", json.encode(Draft { text, reply_to }))
  expect reply.status() == 201
  posted = json.decode<ShownLine>(reply.body)
  line = ModelLine {
    number,
    author: member.name,
    is_from_agent: member.is_agent,
    at: posted.at,
    text,
    reply_to,
    readers: Set.of([member.name]),
    conversation: posted.conversation,
  }

  expect posted == line.shown_to(member)
  @lines.push(line)
  expect grouping_of(member.client) == @lines.map(each => each.conversation)
}

fn Model.read_some(edit self, member: Member, edit rng: random.Rng) {
  numbers = List.filled_by(rng.below(4), _ => 1 + rng.below(@lines.size))
  expect mark_read(member.client, numbers).status() == 204
  for number in numbers { @lines[number - 1].readers.add(member.name) }
  expect grouping_of(member.client) == @lines.map(line => line.conversation)
}

fn Model.correct(edit self, agent: Member, edit rng: random.Rng) {
  at = rng.below(@lines.size)
  source = @lines[at].conversation
  if rng.below(3) == 0 {
    if @left_behind(at) is some(behind) { @lines[behind].is_corrected = true }
    @lines[at].conversation = split_off(agent.client, at + 1).int_at("conversation")
    expect @lines[at].conversation > @highest_id
  } else {
    target = pick(edit rng, @lines).conversation
    expect move_line(agent.client, at + 1, target).status() == 200
    if edit @lines.first_where(line => line.conversation == target) is some(first) {
      first.is_corrected = true
    }

    @lines[at].conversation = target
  }

  @lines[at].is_corrected = true
  if @lines[at].conversation != source { @lines[at].is_closed = false }
  expect grouping_of(agent.client)[..at] == @lines[..at].map(line => line.conversation)
}

// If the line at this position is its conversation's first, finds the earliest line there that
// wouldn't go along with it as a reply.
fn Model.left_behind(self, at: Int) -> Int? {
  inside = @lines.filter(line => line.conversation == @lines[at].conversation)
  if inside[0].number != at + 1 { return none }

  var leaving = Set.of([at + 1])
  for line in inside[1..] {
    goes_along = not line.is_corrected and line.reply_to is some(parent) and leaving.has(parent)
    if not goes_along { return line.number - 1 }
    leaving.add(line.number)
  }

  none
}

// An employee asks to split off a line, which is mostly their own.
fn Model.try_splitting(edit self, employee: Member, edit rng: random.Rng) {
  own = @lines.filter(line => line.author == employee.name).map(line => line.number)
  number = if own.is_empty() or rng.below(4) == 0 {
    1 + rng.below(@lines.size + 1)
  } else {
    pick(edit rng, own)
  }

  reply = split_off(employee.client, number)
  var unmoved = @lines.size
  if number > @lines.size {
    expect reply.status() == 404
  } else if not own.has(number) {
    expect reply.status() == 403
  } else if @inside(@lines[number - 1].conversation)[0].number == number {
    expect reply.status() == 200
  } else if @lines[number - 1].is_corrected or @lines[number - 1].reply_to is not none {
    expect reply.status() == 409
  } else {
    expect reply.status() == 200 and reply.int_at("conversation") > @highest_id
    edit line = @lines[number - 1]
    line.conversation = reply.int_at("conversation")
    line.is_split_by_author = true
    line.is_closed = false
    for edit older in @lines { older.is_older_than_split_of.add(number) }
    unmoved = number
  }

  if reply.status() == 200 {
    expect json.decode<ShownLine>(reply.body) == @lines[number - 1].shown_to(employee)
  }

  expect grouping_of(employee.client)[..unmoved] == @lines[..unmoved].map(line => line.conversation)
}

// Mostly an id that has lines, and sometimes one that has gone or was never used.
fn Model.random_id(self, edit rng: random.Rng) -> Int {
  if rng.below(5) == 0 { return 1 + rng.below(@highest_id + 1) }
  pick(edit rng, @lines).conversation
}

fn Model.try_resolving(edit self, member: Member, edit rng: random.Rng) {
  id = @random_id(edit rng)
  numbers = @inside(id).map(line => line.number)
  if rng.below(4) > 0 {
    expect mark_read(member.client, numbers).status() == 204
    for number in numbers { @lines[number - 1].readers.add(member.name) }
  }

  employees = Set.of(@inside(id).filter(line => not line.is_from_agent).map(line => line.author))
  reply = resolve(member.client, id)
  if numbers.is_empty() {
    expect reply.status() == 404
  } else if not member.is_agent and employees.keys() != [member.name] {
    expect reply.status() == 403
  } else if @inside(id).any(line => not line.readers.has(member.name)) {
    expect reply.status() == 409
  } else {
    for number in numbers { @lines[number - 1].is_closed = true }
    expect reply.status() == 200 and json.decode<Summary>(reply.body) == @summary(member, id)
  }

  expect grouping_of(member.client) == @lines.map(line => line.conversation)
}

fn Model.change_owner(edit self, member: Member, edit rng: random.Rng) {
  (id, is_taking) = (@random_id(edit rng), rng.below(4) > 0)
  reply = if is_taking { take_on(member.client, id) } else { clear_owner(member.client, id) }
  expect reply.status()
    == if not member.is_agent {
      403
    } else if @inside(id).is_empty() {
      404
    } else if is_taking and @owners.get(id) is some(owner) and owner != member.name {
      409
    } else {
      204
    }

  if reply.status() != 204 { return }
  if is_taking { @owners[id] = member.name } else { _ = @owners.swap_remove(id) }
}

// This changes nothing but what they own.
fn Model.dismiss_and_appoint(edit self, agent: Member) {
  boss = log_in("boss")
  expect boss.delete("/agents/{agent.name}").status() == 204
  expect boss.put("/agents/{agent.name}", "").status() == 204
  @owners.retain((_, owner) => owner != agent.name)
}

// This changes nothing but their session, and what they own.
fn Model.shut_out_and_let_back(edit self, at: Int) {
  name = @members[at].name
  @owners.retain((_, owner) => owner != name)
  edit member = @members[at]
  boss = log_in("boss")
  expect boss.put("/disabled/{member.name}", "").status() == 204
  expect mark_read(member.client, [1]).status() == 401
  expect boss.delete("/disabled/{member.name}").status() == 204
  member.client = log_in(member.name)
}

fn Model.take_guesses(edit self, ids_before: [Int]) {
  ids = grouping_of(@members[0].client)
  for at in 0..@lines.size {
    if not (@lines[at].is_corrected or @lines[at].is_split_by_author) {
      @lines[at].conversation = if @lines[at].reply_to is some(parent) {
        @lines[parent - 1].conversation
      } else {
        ids[at]
      }
    }
  }

  expect ids.all(id => ids_before.has(id) or id > @highest_id)
  @highest_id = max(@highest_id, ids.max() else 0)
}

data ShownLine is Json {
  number: Int,
  author: Text,
  is_from_agent: Bool,
  at: Moment,
  text: Text,
  reply_to: Int?,
  conversation: Int,
  placed_by: Text,
  is_read: Bool,
}

data Summary is Json {
  id: Int,
  status: Text,
  waiting_since: Moment?,
  owner: Text?,
  line_count: Int,
  unread: Int,
  first_line: ShownLine,
  last_line: ShownLine,
}

data Page is Json { lines: List<ShownLine> = [], conversations: List<Summary> = [], next: Int? }

fn ModelLine.shown_to(self, viewer: Member) -> ShownLine {
  ShownLine {
    number: @number,
    author: @author,
    is_from_agent: @is_from_agent,
    at: @at,
    text: @text,
    reply_to: @reply_to,
    conversation: @conversation,
    placed_by: if @is_corrected {
      "agent"
    } else if @is_split_by_author {
      "author"
    } else if @reply_to is none {
      "guess"
    } else {
      "reply"
    },
    is_read: @readers.has(viewer.name),
  }
}

// Joins a list's pages. Each but the last has to be full, and a `next` never leads to an empty one.
fn all_pages(viewer: Member, path: Str, cursor_name: Str, limit: Int, filters: Str = "") -> Page {
  var whole = Page { next: none }, cursor = ""
  loop {
    page = json.decode<Page>(viewer.client.get("{path}?limit={limit}{cursor}{filters}").body)
    size = page.lines.size + page.conversations.size
    expect size <= limit and (size > 0 or cursor.is_empty())
    whole.lines.extend(page.lines)
    whole.conversations.extend(page.conversations)
    next = page.next else return whole
    expect size == limit
    cursor = "&{cursor_name}={next}"
  }
}

fn Model.inside(self, id: Int) -> List<ModelLine> { @lines.filter(line => line.conversation == id) }

// An employee's open line waits for an agent's line after it in its conversation. An open line
// that's placed by its author waits for one that was posted after the split.
fn Model.is_waiting(self, line: ModelLine) -> Bool {
  if line.is_closed { return false }
  answers = @inside(line.conversation).filter(other => other.is_from_agent)
  if line.is_split_by_author and not line.is_corrected {
    answers.all(answer => answer.is_older_than_split_of.has(line.number))
  } else {
    not line.is_from_agent and answers.all(answer => answer.number < line.number)
  }
}

fn Model.summary(self, viewer: Member, id: Int) -> Summary {
  inside = @inside(id)
  waiting_since = inside.first_where(line => @is_waiting(line))?.at
  Summary {
    id,
    status: if inside.all(line => line.is_closed) {
      "resolved"
    } else if waiting_since is none {
      "answered"
    } else {
      "waiting"
    },
    waiting_since,
    owner: @owners.get(id),
    line_count: inside.size,
    unread: inside.count(line => not line.readers.has(viewer.name)),
    first_line: inside[0].shown_to(viewer),
    last_line: inside[inside.size - 1].shown_to(viewer),
  }
}

// The conversations that have a line which `counts`, with the latest such line first.
fn Model.summaries(self, viewer: Member, counts: fn(ModelLine) -> Bool) -> List<Summary> {
  var ids = List<Int>()
  for line in reverse @lines {
    if counts(line) { ids.push_unique(line.conversation) }
  }

  ids.map(id => @summary(viewer, id))
}

fn Model.queue(self, viewer: Member) -> List<Summary> {
  var ids = List<Int>()
  for line in @lines {
    if @is_waiting(line) { ids.push_unique(line.conversation) }
  }

  ids.map(id => @summary(viewer, id))
}

// Compares all that one member is shown with the model, in pages of a random size.
pub fn Model.expect_views(self, edit rng: random.Rng) {
  (viewer, limit) = (pick(edit rng, @members), 1 + rng.below(6))
  lines = @lines.map(line => line.shown_to(viewer))
  expect all_pages(viewer, "/lines", "after", limit).lines == lines

  own_id = lines.last_where(line => line.author == viewer.name)?.conversation
  expect all_pages(viewer, "/me/conversation", "after", limit).lines
    == lines.filter(line => line.conversation == own_id)

  expect all_pages(viewer, "/me/conversations", "before", limit).conversations
    == @summaries(viewer, line => line.author == viewer.name)
  if viewer.is_agent {
    expect all_pages(viewer, "/conversations", "before", limit).conversations
      == @summaries(viewer, _ => true)
    expect all_pages(viewer, "/queue", "after", limit).conversations == @queue(viewer)
    @expect_filtered(viewer, limit, edit rng)
  }

  id = 1 + rng.below(@highest_id + 1)
  inside = lines.filter(line => line.conversation == id)
  if inside.is_empty() {
    expect viewer.client.get("/conversations/{id}").status() == 404
  } else {
    expect all_pages(viewer, "/conversations/{id}", "after", limit).lines == inside
  }
}

// The same for the agents' two lists, with random filters. "" stands for no filter.
fn Model.expect_filtered(self, viewer: Member, limit: Int, edit rng: random.Rng) {
  statuses: [Str] = ["", "waiting", "answered", "resolved"]
  owners: [Str] = ["", "me", "none"]
  (status, owner) = (pick(edit rng, statuses), pick(edit rng, owners))
  by_status = if status == "" { "" } else { "&status={status}" }
  by_owner = if owner == "" { "" } else { "&owner={owner}" }
  expect all_pages(viewer, "/queue", "after", limit, by_owner).conversations
    == @queue(viewer).filter(summary => summary.has_owner(owner, viewer))
  expect all_pages(viewer, "/conversations", "before", limit, by_status + by_owner).conversations
    == @summaries(viewer, _ => true).filter(
      summary => summary.has_owner(owner, viewer) and (status == "" or summary.status == status)
    )
}

fn Summary.has_owner(self, filter: Str, viewer: Member) -> Bool {
  match filter {
    "me" => @owner == viewer.name
    "none" => @owner is none
    else => true
  }
}
