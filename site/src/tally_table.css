.amended { display: block }
