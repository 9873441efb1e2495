// Helpers for tests that run the real server on a simulated network, disk and clock.
import json
import multipart
import server/scenarios {
  Checkpoint, OutgoingCall, Reply, TestClient, anonymous, as_user, becomes_true, checkpoint,
  last_as_reply, mail_relay_address, set_peer, wait,
}
import ./main
import ./samples { TestUpload, many_matches }

pub fn settings_with(extra: [Str]) -> List<Text> {
  var settings: List<Text> = ["SMTP={mail_relay_address("smtp")}", "MAIL_FROM=digests@example.org"]
  for setting in extra { settings.push(setting) }
  settings
}

pub fn with_settings(extra: [Str], scene: fn()) {
  scenarios.run(main.main, settings: settings_with(extra), scene)
}

pub fn with_server(scene: fn()) { with_settings([], scene) }

pub fn mailed_code(email: Str) -> Text {
  since = checkpoint()
  expect anonymous().post("/codes", json.object().put("email", email).finish()).status() == 202
  to = "MAIL {email.lower_ascii()}"
  expect becomes_true(20s, () => not since.outgoing_calls(to).is_empty())
  body = last_as_reply(since.outgoing_calls(to)).body
  body.words().get(3) else panic("the code is the fourth word")
}

pub fn join(email: Str, code: Str) -> Reply {
  body = json.object().put("email", email).put("password", "a long password").put("code", code)
  anonymous().post("/join", body.finish())
}

// Their address is NAME@LAB.
pub fn sign_up(name: Str, lab: Str = "example.com") -> TestClient {
  email = "{name}@{lab}"
  as_user(name).with_login(join(email, mailed_code(email)))
}

pub fn log_in(name: Str) -> TestClient {
  body = json.object().put("email", "{name}@example.com").put("password", "a long password")
  as_user(name).with_login(anonymous().post("/login", body.finish()))
}

pub fn put_parts(client: TestClient, name: Str, parts: [multipart.Part]) -> Reply {
  encoded = encode(parts)
  put_body(client, name, encoded.content_type, encoded.body)
}

pub fn encode(parts: [multipart.Part]) -> multipart.EncodedForm {
  multipart.encode(parts) catch _ { panic("the test's upload is valid") }
}

pub fn put_body(client: TestClient, name: Str, content_type: Str, body: [u8]) -> Reply {
  client.with_header("content-type", content_type).call_with_bytes("PUT", "/digests/{name}", body)
}

pub fn submit(client: TestClient, name: Str, upload: TestUpload = TestUpload {}) -> Reply {
  put_parts(client, name, upload.parts())
}

// Returns the field that a 400 names.
pub fn refused_field(reply: Reply) -> Text {
  expect reply.status() == 400
  reply.text_at("field")
}

// Waits until the digest is done or has failed, and returns what the server says of it.
pub fn finished(client: TestClient, name: Str) -> Reply {
  expect becomes_true(5m, () => client.get("/digests/{name}").text_at("status") != "waiting")
  client.get("/digests/{name}")
}

// Waits until the digest's emails are no longer pending, and returns how that ended.
pub fn delivered(client: TestClient, name: Str) -> Text {
  expect becomes_true(30m, () => client.get("/digests/{name}").text_at("email") != "pending")
  client.get("/digests/{name}").text_at("email")
}

// Submits the upload, waits for its results, checks their header, and returns their rows.
pub fn rows_for(client: TestClient, name: Str, upload: TestUpload) -> List<Text> {
  expect submit(client, name, upload).status() == 201
  expect finished(client, name).text_at("status") == "done"
  results = client.get("/digests/{name}/matches").body
  rows = results.lines()[1..].map(row => Text(row))
  expect results == upload.header() + rows.map(row => "{row}\r\n").join("")
  rows
}

// Returns the emails since the checkpoint, which all have to be to this researcher at example.com.
pub fn emails_to(client: TestClient, since: Checkpoint) -> List<OutgoingCall> {
  emails = since.outgoing_calls("MAIL {client.name}@example.com")
  expect since.outgoing_calls("MAIL").size == emails.size
  emails
}

// Submits the upload, waits until it's sent, and returns its emails.
pub fn emails_for(client: TestClient, name: Str, upload: TestUpload) -> List<OutgoingCall> {
  since = checkpoint()
  expect submit(client, name, upload).status() == 201
  expect delivered(client, name) == "sent"
  emails_to(client, since)
}

// The same, for an upload that should get exactly one.
pub fn email_for(
  client: TestClient,
  name: Str,
  upload: TestUpload = TestUpload {},
) -> OutgoingCall {
  only_email(emails_for(client, name, upload))
}

pub fn only_email(emails: [OutgoingCall]) -> OutgoingCall {
  [email] = emails else panic("there were {emails.size} emails, and not one")
  email
}

// The fake relay decodes an attachment, puts it after the text, and changes each CR LF to LF.
pub fn attachment(email: OutgoingCall, file_name: Str) -> Text {
  content =
    email.body.cut_text("filename=\"{file_name}\"\n").1 else panic("{file_name} isn't attached")
  content.replace("\n", "\r\n")
}

pub fn attachment_name(email: OutgoingCall) -> Text {
  rest = email.body.cut_text("filename=\"").1 else panic("it has an attachment")
  rest.cut('"').0
}

// Returns the names of the files that have been mailed, in order.
pub fn files_mailed(since: Checkpoint) -> List<Text> {
  since.outgoing_calls("MAIL").map(attachment_name)
}

// With this setting, the results of 1,000 matches are emailed as `three_parts`.
pub const small_emails = "MAX_ATTACHMENT_BYTES=30000"
pub const three_parts: List<Text> = ["gel-part1.csv", "gel-part2.csv", "gel-part3.csv"]

// Submits a digest whose results have three parts, and returns once the relay has `count` of them.
pub fn mail_some_parts(client: TestClient, count: Int) {
  since = checkpoint()
  set_peer("smtp", :slow(5s))
  expect submit(client, "gel", many_matches(1_000)).status() == 201
  expect becomes_true(5m, () => files_mailed(since).size == count)
}

// Returns once the relay has confirmed the first part, and has put off the second.
pub fn mail_only_first_part(client: TestClient) {
  mail_some_parts(client, 1)
  set_peer("smtp", :status(451))
  wait(10s)
}
