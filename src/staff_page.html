<!doctype html>
<html lang="en">
<head>
  <meta charset="utf-8">
  <meta name="viewport" content="width=device-width, initial-scale=1">
  <title>Office hours: staff</title>
  <style>
    :root { color-scheme: light dark; font: 18px/1.5 system-ui, sans-serif; }
    body { max-width: 60rem; margin: 2rem auto; padding: 0 1rem; }
    input, button { font: inherit; }
    button { padding: 0.3rem 1rem; }
    table { width: 100%; border-collapse: collapse; }
    th, td { padding: 0.3rem 0.5rem; border-bottom: 1px solid gray; text-align: left; vertical-align: top; }
    td { white-space: pre-wrap; overflow-wrap: break-word; max-width: 24rem; }
    .wide { overflow-x: auto; }
    #account { max-width: 28rem; }
    #account label, #account input { display: block; box-sizing: border-box; width: 100%; margin-bottom: 1rem; }
    #hours, #pull { font-size: 1.3rem; font-weight: bold; }
    #open { margin-bottom: 0.5rem; }
    #minutes { width: 5rem; }
    #confirm { margin-top: 1rem; padding: 0 1rem 1rem; border: 2px solid crimson; }
    #pull { margin-top: 2rem; }
    .messages { position: sticky; top: 0; min-height: 1.5em; }
    .messages p { margin: 0; background: Canvas; }
    #problem { color: crimson; }
    #log-out { margin-top: 3rem; }
  </style>
  <script src="/session.js" defer></script>
  <script src="/staff.js" defer></script>
</head>
<body>
  <h1>Office hours: staff</h1>
  <div class="messages">
    <p id="problem" role="alert"></p>
    <p id="notice" role="status"></p>
  </div>
  <p id="connection" role="status"></p>
  <p id="student-link" hidden><a href="/">Go to the students' page</a></p>
  <form id="account" hidden>
    <label>Name <input id="name" autocomplete="username" required></label>
    <label>Password <input id="password" type="password" autocomplete="current-password" required></label>
    <button>Log in</button>
  </form>
  <main id="board" hidden>
    <p id="hours" role="status"></p>
    <form id="open">
      <button>Open</button>
      <label>for <input id="minutes" type="number" min="1" max="1440" step="1"> minutes (optional)</label>
    </form>
    <button id="close">Close the queue</button>
    <button id="end">End office hours</button>
    <div id="confirm" hidden>
      <p id="confirm-text" role="alert"></p>
      <button id="cancel-end">Cancel</button>
      <button id="confirm-end">Yes, end them</button>
    </div>
    <div><button id="pull">Pull the next student</button></div>
    <h2 id="calls-heading"></h2>
    <div class="wide">
      <table>
        <thead><tr><th>Name<th>Question<th>Called by<th>Helped<th>Not there<th>Can't help</thead>
        <tbody id="calls"></tbody>
      </table>
    </div>
    <h2 id="waiting-heading"></h2>
    <div class="wide">
      <table>
        <thead><tr><th>Place<th>Name<th>Question<th>Standing<th>Waited<th>Skipped</thead>
        <tbody id="waiting"></tbody>
      </table>
    </div>
  </main>
  <button id="log-out" hidden>Log out</button>
</body>
</html>
