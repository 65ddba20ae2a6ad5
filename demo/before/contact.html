<!doctype html>
<html lang="en">
<title>Contact us</title>
<link rel="stylesheet" href="/style.css">
<h1>Contact us</h1>
<p>Call us on weekdays, from 9am to 5pm.
