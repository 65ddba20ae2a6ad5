<!doctype html>
<html lang="cy">
<title>Gwneud cais</title>
<link rel="stylesheet" href="/style.css">
<h1>Gwneud cais</h1>
<p><a href="gwirio">Gwiriwch yn gyntaf</a>, ac yna llenwch <a href="/forms/hg1.txt">ffurflen HG1</a>.
