
2298198291 9344 19 2 4604
