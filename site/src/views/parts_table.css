.link { text-align: left; text-decoration: none; }
small { display: block; }
p { max-width: none; font-size: 0.875rem; }
