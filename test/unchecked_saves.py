#!/usr/bin/env python3
"""Adds mutations that skip the old-screen check to a copy of the app, which stet has to refuse."""
import pathlib
import shutil
import subprocess
import tempfile

PROJECT = pathlib.Path(__file__).resolve().parent.parent

# Ann's laptop shows Allergies as blank, and would replace the "Penicillin" from her phone with this.
DECLARE_NOTHING = """
export mutation declare_nothing(user: backend.User, edit db: State, edit tx: backend.Tx, id: Text) {
  if db.details.get(id)?.question.allows_nothing != true { return }
  key = (copy tx.user_id, copy id)
  answer = state.Answer {
    reply: private_rows.Private(tx.user_id, replies.Reply.nothing),
    confirmed_on: db.club.today(tx.now),
    revision: (db.answers.get(key)?.revision else db.blank_revision(tx.user_id)) + 1,
  }

  SAVE
}
"""

MADE_UP_SCREEN = "Seen.of(entries.snapshot(db, user, tx.user_id, id))"

# The file, how it saves, and what the refusal says, so that a typo here doesn't count as one.
EDITS = [
    ("answers", "db.answers.put(key, answer)", "put` may be called outside"),
    ("events", "db.answers.put(key, answer)", "put` may be called outside"),
    ("answers", "db.answers.insert(key, answer)", "insert` may be called outside"),
    ("answers", "_ = db.answers.update(key, it => { it = answer })", "update` may be called outside"),
    ("answers", "if edit db.answers.get_to_edit(key) is some(it) { it = answer }", "nobody may use"),
    ("answers", f"correct(user, edit db, edit tx, {MADE_UP_SCREEN}, :nothing)", "never uses Seen.of"),
]

with tempfile.TemporaryDirectory() as copy:
    for module, save, reason in EDITS:
        shutil.copy(PROJECT / "package.stet", copy)
        for folder in ["proofs", "saved", "share", "site", "src"]:
            shutil.copytree(PROJECT / folder, f"{copy}/{folder}", dirs_exist_ok=True)
        with open(f"{copy}/src/{module}.stet", "a") as source:
            source.write(DECLARE_NOTHING.replace("SAVE", save))
        subprocess.run(["stet", "check", "--fix"], cwd=copy, capture_output=True)  # for the imports
        run = subprocess.run(["stet", "prove", "main"], cwd=copy, capture_output=True, text=True)
        said = run.stdout + run.stderr
        assert run.returncode != 0 and reason in said, f"`{save}` in {module}.stet got:\n{said}"
