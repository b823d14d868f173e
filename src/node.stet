// The rules that each office follows. A node uses no clock and no network: it's handed messages,
// and returns those that it wants sent.
import ./calendar { Day, Span }
import ./entries {
  Body, Entry, Reason, ReportName, Revision, Rewording, Series, SharedEntry, builds_on, is_history,
  keeps_named_period, replaces_only_held,
}
import ./figures { covers }
import ./knowledge { EntryId, Knowledge, Office }
import ./ledger { Ledger }
import ./lineage { draft_restatement }
import ./reports { draft, find_report, follows_from }
import ./statement { are_disputed, disputes_of }

// Any message may be lost, repeated or late. Nodes keep sending summaries, so nothing needs an
// acknowledgment, and an entry that comes too early is dropped and sent again later.
pub type Message =
  | summary(Knowledge)  // what the sender knows, which asks for the rest
  | entries(List<SharedEntry>)

pub spec fn Message.carries_only(self, allowed: [SharedEntry]) -> Bool {
  match self {
    :summary(_) => true
    :entries(news) => every entry in news { allowed.has(entry) }
  }
}

// Each entry is appended to the office's disk as it's accepted, but only the first `synced` are
// sure to survive a crash.
pub type Node {
  pub readonly office: Office,
  pub readonly ledger: Ledger,
  pub readonly synced: Size,
}
  claim @synced <= @ledger.entries.size

  // An office never forgets an entry of its own, which would have it use that id again.
  claim every i in @synced..@ledger.entries.size { @ledger.entries[i].office != @office }
  claim every method { @office == old @office }
  claim every method { (old self).durable().is_prefix_of(@durable()) }

// The entries that are sure to survive a crash.
pub spec fn Node.durable(self) -> [SharedEntry] { @ledger.entries.first_items(@synced) }

pub data NameInUse { office: Office, name: Text }
pub data UnknownReport { office: Office, report: ReportName }

// The number is in digits, since a scenario may name one that no EntryId can hold.
pub data NotOwnRevision { office: Office, author: Office, digits: Text }

// Starts a node from what its disk holds, which is nothing the first time.
pub fn Node.start(office: Office, disk: [SharedEntry]) -> Node {
  proved require is_history(disk)
  claim result.office == office and result.ledger.entries == disk
  claim result.durable() == disk

  var ledger = Ledger()
  for at, entry in disk {
    invariant ledger.entries == disk[..at]

    proof ledger.is_ready_once_caught_up(entry)
    _ = ledger.accept(entry)
  }

  Node { office, ledger, synced: disk.size }
}

pub fn Node.unsynced_count(self) -> Size { @ledger.entries.size - @synced }

// Returns what's on the disk after a crash that loses the last `lost` entries.
pub fn Node.crash(self, lost: Size) -> List<SharedEntry> {
  require lost <= @unsynced_count()
  claim result.is_prefix_of(@ledger.entries) and is_history(result)
  claim @durable().is_prefix_of(result)
  claim every entry in @ledger.entries { entry.office != @office or result.has(entry) }

  copy @ledger.entries[..@ledger.entries.size - lost]
}

pub fn Node.sync(edit self) { @synced = @ledger.entries.size }

// The entry is synced, with all that it had seen, before anyone hears of it.
fn Node.write(edit self, take body: Body) -> SharedEntry {
  claim result.office == @office and result.seen == old @ledger.known and result.body == old body
  claim @ledger.entries == old @ledger.entries + [result]
  claim @unsynced_count() == 0

  entry = Frozen.of(Entry { office: @office, seen: @ledger.known, body })
  is_accepted = @ledger.accept(entry)
  prove is_accepted
  @synced = @ledger.entries.size
  entry
}

pub fn Node.revise(edit self, take revision: Revision) -> SharedEntry {
  claim result.office == @office and result.seen == old @ledger.known
  claim result.body is :revision(written) and written == old revision
  claim @ledger.entries == old @ledger.entries + [result]
  claim @unsynced_count() == 0

  // The disputes that were listed for its figure and days are exactly those that it settles here.
  spec listed = disputes_of((old @ledger).figures, (old revision).series, (old revision).span)
  claim every series: Series, day: Day {
    (series == (old revision).series and any dispute in listed { dispute.span.has(day) })
      == (are_disputed((old @ledger).figures.on(series, day))
        and not are_disputed(@ledger.figures.on(series, day)))
  }

  spec before = @ledger
  entry = @write(:revision(revision))
  prove every series: Series, day: Day {
    if covers(entry.value, series, day) { not are_disputed(@ledger.figures.on(series, day)) }
  } by {
    before.own_stands_alone(@ledger, entry, series, day)
  }

  entry
}

pub spec fn Node.wrote_revision(self, id: EntryId) -> Bool {
  id.office == @office
    and any entry in @ledger.entries { entry.id() == id and entry.body is :revision(_) }
}

pub fn Node.reword(edit self, revision: EntryId, reason: Reason) -> SharedEntry {
  claim succeeds == (old self).wrote_revision(revision)
  claim if succeeds {
    result.rewords_as(revision, reason)
      and result.seen == old @ledger.known
      and @ledger.entries == old @ledger.entries + [result]
      and @unsynced_count() == 0
  } else {
    identical(self, old self)
  }

  if revision.office != @office or not @ledger.reasons.has_revision(revision) {
    fail NotOwnRevision { office: @office, author: revision.office, digits: "{revision.number}" }
  }

  @write(:rewording(Rewording { number: revision.number, reason }))
}

// Names only have to be unique within an office, since no office can check with the others.
fn Node.check_name(self, name: Str) {
  if find_report(@ledger, @office, name) is not none { fail NameInUse { office: @office, name } }
}

pub fn Node.issue(edit self, name: Str, period: Span) -> SharedEntry {
  claim fails == any entry in old @ledger.entries { entry.issues(@office, name) }
  claim if succeeds {
    result.office == @office
      and @ledger.entries == old @ledger.entries + [result]
      and @unsynced_count() == 0
  } else {
    identical(self, old self)
  }

  claim if succeeds {
    result.seen == old @ledger.known
      and result.body is :report(report)
      and report == draft(old @ledger, name, period)
      and follows_from(report, old @ledger.figures)
  }

  @check_name(name)
  @write(:report(draft(@ledger, name, period)))
}

// The office holds the report and no replacement for it, and hasn't used the new name.
pub spec fn Node.can_restate(self, title: ReportName, name: Str) -> Bool {
  (any entry in @ledger.entries { entry.issues(title.issuer, title.name) })
    and (every entry in @ledger.entries {
      not entry.replaces(title) and not entry.issues(@office, name)
    })
}

pub fn Node.restate(edit self, title: ReportName, name: Str) -> SharedEntry {
  claim succeeds == (old self).can_restate(title, name)
  claim if succeeds {
    result.issues(@office, name)
      and result.seen == old @ledger.known
      and @ledger.entries == old @ledger.entries + [result]
      and @unsynced_count() == 0
  } else {
    identical(self, old self)
  }

  claim if succeeds {
    result.body is :report(report)
      and find_report(old @ledger, title.issuer, title.name) is some(named)
      and report == draft_restatement(old @ledger, named, name)
      and follows_from(report, old @ledger.figures)
  }

  claim if succeeds {
    result.replaces(title) and replaces_only_held(result, old @ledger.entries)
  }

  claim if succeeds { keeps_named_period(result, old @ledger.entries) }

  named = find_report(@ledger, title.issuer, title.name)
    else fail UnknownReport { office: @office, report: title }
  report = draft_restatement(@ledger, named, name)
  prove every entry in @ledger.entries { @ledger.known.has(entry.id()) }

  @check_name(name)  // This is the last of the refusals.
  @write(:report(report))
}

pub fn Node.summary(self) -> Message {
  claim result is :summary(known) and known == @ledger.known

  :summary(@ledger.known)
}

// The entries skip nothing that the node lacks, and none is a new one in its own name.
pub spec fn Node.can_take(self, news: [SharedEntry]) -> Bool {
  builds_on(@ledger.known, news)
    and every entry in news { entry.office != @office or @ledger.known.has(entry.id()) }
}

// Returns the reply, if there is one.
pub fn Node.receive(edit self, message: Message) -> Message? {
  claim (old @ledger.entries).is_prefix_of(@ledger.entries)

  // A node makes nothing up. It holds only what it was sent, and sends only what it holds.
  claim every entry in @ledger.entries {
    (old @ledger.entries).has(entry) or (message is :entries(news) and news.has(entry))
  }

  claim if result is some(reply) { reply.carries_only(@ledger.entries) }

  // A summary is answered with all that its sender lacks, and such an answer is taken in whole.
  claim if message is :summary(known) {
    match result {
      some(reply) => reply is :entries(news) and news == @ledger.unknown_to(known)
      none => @ledger.unknown_to(known).is_empty()
    }
  }

  claim if message is :entries(news) and (old self).can_take(news) {
    every entry in news { @ledger.known.has(entry.id()) }
  }

  match message {
    :summary(known) => {
      news = @ledger.unknown_to(known)
      if news.is_empty() { none } else { :entries(news) }
    }
    :entries(news) => {
      for at, entry in news {
        invariant if (old self).can_take(news) {
          every i in 0..at { @ledger.known.has(news[i].id()) }
        }

        proof if (old self).can_take(news) and not @ledger.known.has(entry.id()) {
          @ledger.is_ready_once_caught_up(entry)
        }

        if entry.office != @office { _ = @ledger.accept(entry) }
      }

      none
    }
  }
}
