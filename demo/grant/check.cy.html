<!doctype html>
<html lang="cy">
<title>Gwirio a allwch wneud cais</title>
<link rel="stylesheet" href="/style.css">
<h1>Gwirio a allwch wneud cais</h1>
<p>Os ydych yn berchen ar eich cartref neu yn ei rentu, <a href="cais">gwnewch gais nawr</a>.
