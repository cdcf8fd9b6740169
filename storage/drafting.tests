// Lets a test encode a catalog that it owns.

import ./catalog { Catalog, Draft, Encoded }

pub fn encode(whole: Catalog) -> Encoded {
  draft = Draft {
    summary: whole.summary,
    journal_bytes_counted: whole.journal_bytes_counted,
    backlog_link: whole.backlog_link,
    backlog_done: whole.backlog_done,
    blocks: whole.blocks,
    choices: whole.choices,
    dropped: whole.dropped,
  }

  draft.encode()
}
