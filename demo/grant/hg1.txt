HG1

Name / Enw:
Address / Cyfeiriad:
