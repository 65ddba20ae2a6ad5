<!doctype html>
<html lang="cy">
<title>Grant gwresogi</title>
<link rel="stylesheet" href="/style.css">
<h1>Grant gwresogi</h1>
<p>Cewch help i wresogi eich cartref. <a href="/cy/gwresogi/gwirio">Gwirio a allwch wneud cais</a>. <a href="/heating">English</a>
