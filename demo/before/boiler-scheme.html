<!doctype html>
<html lang="en">
<title>Boiler scheme</title>
<link rel="stylesheet" href="/style.css">
<h1>Boiler scheme</h1>
<p>To ask about a new boiler, <a href="/contact">contact us</a>.
