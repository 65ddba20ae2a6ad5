<!doctype html>
<html lang="en">
<title>Heating grant</title>
<link rel="stylesheet" href="/style.css">
<h1>Heating grant</h1>
<p>Get help to heat your home. <a href="/heating/check">Check if you can apply</a>. <a href="/cy/gwresogi">Cymraeg</a>
