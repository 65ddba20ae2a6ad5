<!doctype html>
<html lang="en">
<title>Check if you can apply</title>
<link rel="stylesheet" href="/style.css">
<h1>Check if you can apply</h1>
<p>If you own or rent your home, <a href="apply">apply now</a>.
