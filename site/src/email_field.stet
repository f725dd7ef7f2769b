// An account's address. With type="email", a browser would refuse zoë@example.com, and might
// rewrite zoe@müller.example.
pub view EmailField(label: Str, ...input) {
  <div>
    <label>
      {label}
      <input name="email" inputmode="email" autocapitalize="none" spellcheck="false" required .../>
    </label>
  </div>
}
