<!doctype html>
<html lang="en">
<head>
  <meta charset="utf-8">
  <meta name="viewport" content="width=device-width, initial-scale=1">
  <title>Office hours</title>
  <style>
    :root { color-scheme: light dark; font: 18px/1.5 system-ui, sans-serif; }
    body { max-width: 28rem; margin: 3rem auto; padding: 0 1rem; }
    label { display: block; margin-bottom: 1rem; }
    input, textarea { display: block; box-sizing: border-box; width: 100%; font: inherit; }
    button { padding: 0.3rem 1rem; font: inherit; }
    #headline { font-size: 2rem; font-weight: bold; margin: 0; }
    #problem { color: crimson; }
    #change-password { margin-top: 3rem; }
  </style>
  <script src="/session.js" defer></script>
  <script src="/page.js" defer></script>
</head>
<body>
  <h1>Office hours</h1>
  <form id="account" hidden>
    <label>Name <input id="name" autocomplete="username" required></label>
    <label>Password <input id="password" type="password" autocomplete="current-password" required></label>
    <label>Course code (only to sign up, if your course has one) <input id="course-code" autocomplete="off" autocapitalize="none" spellcheck="false"></label>
    <button value="/login">Log in</button>
    <button value="/signup">Sign up</button>
  </form>
  <div role="status">
    <p id="headline"></p>
    <p id="detail"></p>
    <p id="hours"></p>
  </div>
  <form id="join" hidden>
    <label>What's your question? <textarea id="question" rows="3" maxlength="500" required></textarea></label>
    <button>Join the queue</button>
  </form>
  <button id="leave" hidden></button>
  <p id="problem" role="alert"></p>
  <form id="change-password" hidden>
    <details>
      <summary>Change your password</summary>
      <label>Current password <input id="old-password" type="password" autocomplete="current-password" required></label>
      <label>New password <input id="new-password" type="password" autocomplete="new-password" required></label>
      <button>Change password</button>
    </details>
  </form>
  <p id="notice" role="status"></p>
  <button id="log-out" hidden>Log out</button>
</body>
</html>
