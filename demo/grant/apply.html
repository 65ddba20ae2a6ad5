<!doctype html>
<html lang="en">
<title>Apply</title>
<link rel="stylesheet" href="/style.css">
<h1>Apply</h1>
<p><a href="check">Check first</a>, and then fill in <a href="/forms/hg1.txt">form HG1</a> or <a href="/contact">contact us</a>.
